import random
import ./model { PlainDeal }
import ./samples

// A repeat's earlier position, planned set and planned position, and whether it's exact.
type Outline = (Int, Int, Int, Bool)

fn outline(repeat: Repeat) -> Outline {
  (
    repeat.earlier.position,
    repeat.planned_set,
    repeat.planned.position,
    repeat.link.closeness is :exact,
  )
}

fn compare_every_pair(
  earlier: [PlainDeal],
  planned: [List<PlainDeal>],
  equivalence: Equivalence,
) -> List<Outline> {
  var found = List<Outline>()
  for earlier_at, first in earlier {
    for set, deals in planned {
      for planned_at, second in deals {
        moved = model.fewest_moved(first, second, samples.plain_rules(equivalence)) else continue
        found.push((earlier_at, set, planned_at, moved == 0))
      }
    }
  }

  found
}

fn plan_of(planned: [List<PlainDeal>], equivalence: Equivalence) -> Plan {
  Plan(planned.map(deals => samples.board_set("", samples.boards(deals))), equivalence)
}

test "an archive's repeats are those that comparing every pair finds" (
  seed: u64,
  equivalence: Equivalence,
) {
  var rng = random.new(seed)
  planned = [samples.related_deals(seed, edit rng), samples.related_deals(seed, edit rng)]
  archived = samples.related_deals(seed, edit rng)
  expect plan_of(planned, equivalence).repeats_of_archived(samples.boards(archived)).map(outline)
    == compare_every_pair(archived, planned, equivalence)
}

test "each pair within the plan is found once" (seed: u64, equivalence: Equivalence) {
  var rng = random.new(seed)
  planned = [samples.related_deals(seed, edit rng), samples.related_deals(seed, edit rng)]
  plan = plan_of(planned, equivalence)
  for set, deals in planned {
    expected = compare_every_pair(deals, planned, equivalence).filter(
      ((earlier_at, later_set, later_at, _)) => later_set > set
        or later_set == set and later_at > earlier_at
    )
    expect plan.repeats_of_planned(set).map(outline) == expected
  }
}
