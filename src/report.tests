import random
import ./changes { Equivalence }
import ./model { PlainChange, PlainDeal }
import ./repeats { Plan }
import ./samples

fn report_text(
  planned: [PlainDeal],
  archived: [PlainDeal],
  low_ranks: LowRanks,
  problems: Int = 0,
) -> Text {
  equivalence = Equivalence { rotates_seats: true, exchanges_suits: true, low_ranks }
  plan = Plan([samples.board_set("new", samples.boards(planned))], equivalence)
  found = findings.find_all(plan, [samples.board_set("old", samples.boards(archived))])
  var output = List<u8>()
  Report {
    planned: plan.sets,
    low_ranks,
    findings: found,
    planned_boards: planned.size,
    archived_boards: archived.size,
    problems,
  }.write(piece => output.extend(piece))

  output.utf8_lossy()
}

test "exact and near repeats have their own sections, runs and counts" {
  // The pack is dealt in order, from the two of spades to North.
  freak = PlainDeal { owners: List.filled_by(52, card => card % 4) }
  var near_freak = freak
  near_freak.owners.swap(0, 1)
  (first, second) = (model.shuffled_deal(1), model.shuffled_deal(2))
  disguised = second.changed(PlainChange { turns: 1, new_suits: [1, 2, 0, 3] })

  expect report_text([first, disguised, near_freak], [first, second, freak], 8) == """
    EXACT REPEATS: all 52 cards match

    new boards 1-2 repeat old boards 1-2, a run of 2
      exact: board 1 (line 1) is board 1 (line 1) unchanged
      exact: board 2 (line 2) is board 2 (line 2) with these changes
        seats: North to East, East to South, South to West, West to North
        suits: spades to hearts, hearts to diamonds, diamonds to spades

    NEAR REPEATS: these match only if cards from 2 to 9 are ignored

    new board 3 repeats old board 3
      near: board 3 (line 3) is board 3 (line 3) with these changes
        low cards: S3 East to North, S2 North to East

    Checked 3 planned boards and 3 archived boards.
    Planned boards that repeat exactly: 2
    Planned boards that repeat only if cards from 2 to 9 are ignored: 1

    """
}

test "a board with both kinds of match counts once, as exact" {
  freak = PlainDeal { owners: List.filled_by(52, card => card % 4) }
  var near_freak = freak
  near_freak.owners.swap(0, 1)
  (low_ranks, ignored) = each((1, "twos"), (2, "cards from 2 to 3"))
  text = report_text([freak], [near_freak, freak], low_ranks)

  // A two can't change hands alone and leave the shapes as they were.
  expect text.contains("NEAR REPEATS: these match only if {ignored} are ignored\n")
    == (low_ranks > 1)
  expect text.ends_with("exactly: 1\nPlanned boards that repeat only if {ignored} are ignored: 0\n")
}

test "there's no all-clear after a problem" {
  checked = "Checked 1 planned board and 0 archived boards.\n"
  expect report_text([model.shuffled_deal(1)], [], 0) == checked + "No repeats.\n"
  expect report_text([model.shuffled_deal(1)], [], 0, problems: 2)
    == checked + "THE CHECK IS INCOMPLETE: 2 problems in reading the deals.\n"
}

fn position_of(word: Str, words: Str) -> Int {
  words.words().list().find(word) else panic("unknown word")
}

fn seat_named(word: Str) -> Int { position_of(word, "North East South West") }
fn suit_named(word: Str) -> Int { position_of(word, "spades hearts diamonds clubs") }

// Does what one line of the report says, as a director with a pack of cards would.
fn follow(line: Str, deal: PlainDeal) -> PlainDeal {
  (kind, some(moves)) = line.trim().cut(':') else return deal
  var after = deal
  for move in moves.split(',') {
    words = move.words().list()
    for card, seat in deal.owners {
      if kind == "seats" and seat == seat_named(words[0]) {
        after.owners[card] = seat_named(words[2])
      } else if kind == "suits" and card / 13 == suit_named(words[0]) {
        after.owners[13 * suit_named(words[2]) + card % 13] = seat
      } else if kind == "low cards"
          and words[0].bytes == ["SHDC"[card / 13], "23456789TJQKA"[card % 13]] {
        expect seat == seat_named(words[1])
        after.owners[card] = seat_named(words[3])
      }
    }
  }

  after
}

test "following the printed changes turns the earlier deal into the planned one" (seed: u64) {
  var rng = random.new(seed)
  earlier = samples.base_deal(seed)
  planned = samples.disguised(earlier, edit rng)
  text = report_text([planned], [earlier], 12)
  moved = model.fewest_moved(earlier, planned, model.PlainRules {
    rotates_seats: true,
    exchanges_suits: true,
    low_ranks: 12,
  })

  expect text.contains("exact:") == (moved == 0)
  expect text.contains("near:") == (moved is some(count) and count > 0)

  var deal = earlier
  for line in text.lines() { deal = follow(line, deal) }
  expect (deal == planned) == (moved is not none)
}
