// Compares every set of boards with the plan, on all cores.
import parallel
import ./repeats { BoardSet, Placed, Plan, Repeat, ShownFile, has_pair }
import ./runs { Run }

pub data Finding { earlier_file: ShownFile, run: Run }

spec fn reports(
  findings: [Finding],
  earlier_file: ShownFile,
  earlier: Placed,
  set: Int,
  planned: Placed,
) -> Bool {
  any finding in findings {
    finding.earlier_file == earlier_file and has_pair(finding.run.repeats, earlier, set, planned)
  }
}

// Every planned board that repeats one of this archived set is reported.
spec fn cover_archived(findings: [Finding], plan: Plan, past: BoardSet) -> Bool {
  every earlier in past.boards {
    every set, upcoming in plan.sets {
      every planned in upcoming.boards {
        if plan.equivalence.is_repeat(earlier.layout(), planned.layout()) {
          reports(findings, past.file, earlier, set, planned)
        }
      }
    }
  }
}

// Every planned board that repeats an earlier one in the plan's set `own` is reported.
spec fn cover_planned(findings: [Finding], plan: Plan, own: Int) -> Bool {
  require 0 <= own < plan.sets.size

  every index, earlier in plan.sets[own].boards {
    every set, upcoming in plan.sets {
      every later, planned in upcoming.boards {
        if (own, index) < (set, later)
            and plan.equivalence.is_repeat(earlier.layout(), planned.layout()) {
          reports(findings, plan.sets[own].file, earlier, set, planned)
        }
      }
    }
  }
}

// No repeat in it is made up, or has the wrong label.
spec fn Finding.is_true(self, plan: Plan) -> Bool {
  every repeat in @run.repeats {
    repeat.link.is_true_of(repeat.earlier.layout(), repeat.planned.layout(), plan.equivalence)
  }
}

pub spec fn has_board(sets: [BoardSet], placed: Placed) -> Bool {
  any set in sets { set.boards.has(placed) }
}

// It lists no board but those that were given.
spec fn Finding.is_among(self, plan: Plan, archived: [BoardSet]) -> Bool {
  every repeat in @run.repeats {
    has_board(plan.sets, repeat.planned)
      and (has_board(plan.sets, repeat.earlier) or has_board(archived, repeat.earlier))
  }
}

pub fn find_all(plan: Plan, archived: [BoardSet]) -> List<Finding> {
  claim every finding in result { finding.is_true(plan) }
  claim every finding in result { finding.is_among(plan, archived) }
  claim every past in archived { cover_archived(result, plan, past) }
  claim every own in 0..plan.sets.size { cover_planned(result, plan, own) }

  found = parallel.filled_by(archived.size + plan.sets.size, at => findings_at(plan, archived, at))
  spec all = found
  prove every at, past in archived { cover_archived(all[at], plan, past) }

  var findings = List<Finding>()
  for done, more in take found {
    invariant every at in 0..done {
      every finding in all[at] { findings.has(finding) }
    }

    findings.append(more)
  }

  prove every at, past in archived { cover_archived(findings, plan, past) } by {
    more_cover_more(all[at], findings)
  }

  prove every own in 0..plan.sets.size { cover_planned(findings, plan, own) } by {
    more_cover_more(all[archived.size + own], findings)
  }

  findings
}

proof fn more_cover_more(few: [Finding], more: [Finding]) {
  require every finding in few { more.has(finding) }
  claim every plan: Plan {
    every past: BoardSet {
      if cover_archived(few, plan, past) { cover_archived(more, plan, past) }
    }
  }

  claim every plan: Plan {
    every own in 0..plan.sets.size {
      if cover_planned(few, plan, own) { cover_planned(more, plan, own) }
    }
  }
}

// The sets are numbered through the archive, and then through the plan.
fn findings_at(plan: Plan, archived: [BoardSet], at: Int) -> List<Finding> {
  require 0 <= at < archived.size + plan.sets.size
  claim every finding in result { finding.is_true(plan) }
  claim every finding in result { finding.is_among(plan, archived) }
  claim if at < archived.size {
    cover_archived(result, plan, archived[at])
  } else {
    cover_planned(result, plan, at - archived.size)
  }

  if archived.get(at) is some(set) {
    return findings_in(set.file, plan.repeats_of_archived(set.boards))
  }

  own = at - archived.size
  findings_in(plan.sets[own].file, plan.repeats_of_planned(own))
}

fn findings_in(earlier_file: ShownFile, take found: List<Repeat>) -> List<Finding> {
  claim every finding in result {
    every repeat in finding.run.repeats { (old found).has(repeat) }
  }

  claim every repeat in old found {
    reports(result, earlier_file, repeat.earlier, repeat.planned_set, repeat.planned)
  }

  all_runs = runs.find_runs(found)
  prove every run in all_runs {
    every repeat in run.repeats { all_runs.flat_map(each => each.repeats).has(repeat) }
  }

  all_runs.map(run => Finding { earlier_file, run })
}
