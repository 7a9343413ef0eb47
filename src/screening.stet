// Narrows the planned and archived boards down to those that may be repeats, or be repeated.
//
// Only the planned boards' fingerprints are kept at first. The archive is sifted by those, and then
// the few planned boards whose fingerprints turn out to be shared are read again. Any of those
// that aren't to be checked are then dropped.
import cores
import printf
import ./board_range { BoardRange, is_chosen }
import ./changes { Equivalence }
import ./choices { Choice }
import ./fingerprints { Fingerprints, copies_in }
import ./flaws { Flaw }
import ./formats { Format }
import ./kept { Picked, Request }
import ./parts { Haul, Part }
import ./reading
import ./repeats { BoardSet, ShownFile }
import ./sieve { Sieve }
import ./sources { FileId, Listing }
import ./suspects

// `sets` has the boards that need a closer look, by file, and `boards` counts all that were
// checked. `skipped` counts those that weren't chosen, and `left_out` the files that are twins.
pub data Screened {
  sets: List<BoardSet>,
  boards: Int,
  skipped: Int,
  left_out: Int,
  problems: List<Text>,
}

pub spec fn are_all_chosen(sets: [BoardSet], range: BoardRange?) -> Bool {
  every set in sets {
    every placed in set.boards { is_chosen(placed.board.number, range) }
  }
}

spec fn are_chosen(picks: [Picked], range: BoardRange?) -> Bool {
  every pick in picks { is_chosen(pick.placed.board.number, range) }
}

// More bits would make fewer false suspects, but a large plan's sieve would outgrow the caches.
const sieve_bits_each = 8

// Returns the plan and the archive. If the planned files can't be read twice, because they change
// or because starting again would find a pipe empty, all their boards are kept instead.
pub fn screen(
  planned: Listing,
  archive: Listing,
  equivalence: Equivalence,
  range: BoardRange?,
) -> (Screened, Screened) {
  claim last screen_by returned both and result == both
  claim are_all_chosen(result.0.sets, range)

  // Skipping every board is a problem.
  claim if result.0.skipped > 0 and result.0.boards == 0 { not result.0.problems.is_empty() }

  // With a pipe, there's one try, which keeps every board and so needn't read any again.
  claim before screen_by(request, _, _) {
    if planned.has_pipe or archive.has_pipe {
      request.goal is :fingerprints_and_boards and not screen_by called
    }
  }

  if not planned.has_pipe and not archive.has_pipe {
    {
      return screen_by(Request { goal: :fingerprints, equivalence, range }, planned, archive)
    } catch _ {}
  }

  keeping_boards = Request { goal: :fingerprints_and_boards, equivalence, range }
  screen_by(keeping_boards, planned, archive) catch _ {
    panic("boards that are kept aren't read again")
  }
}

fn screen_by(request: Request, planned: Listing, archive: Listing) -> (Screened, Screened)
    fails reading.Changed {
  // The archive is sifted by a sieve that passes every planned fingerprint.
  claim before reading.read_all(_, asked) {
    if asked.goal is :boards_through(sieve) and request.goal is not :boards_through(_) {
      last reading.read_all returned haul and every part in haul.parts {
        every print in part.kept.prints.items() { sieve.passes(print) }
      }
    }
  }

  // Every flaw that either reading met is among the problems.
  claim if succeeds and result.0.problems.is_empty() and result.1.problems.is_empty() {
    every reading.read_all(_, _) returned haul { haul.flaws.is_empty() }
  }

  claim if succeeds { are_all_chosen(result.0.sets, request.range) }
  claim if succeeds and result.0.skipped > 0 and result.0.boards == 0 {
    not result.0.problems.is_empty()
  }

  plan_haul = reading.read_all(planned, request)
  plan_prints = prints_of(plan_haul.parts)
  (sieve, echoes) = Sieve.of(plan_prints, sieve_bits_each)

  sifting = Request { goal: :boards_through(sieve), equivalence: request.equivalence }
  archive_haul = reading.read_all(archive, sifting)
  archive_picks = archive_haul.parts.flat_map(part => part.kept.picked)
  var archive_prints = Fingerprints()
  archive_prints.extend(archive_picks.map(pick => pick.print))

  wanted = suspects.find(plan_prints, echoes, archive_prints)

  // A planned board is wanted just if its fingerprint is planned twice, or came through the sieve.
  prove every at, part in plan_haul.parts {
    every place, print in part.kept.prints.items() {
      wanted[at].has(place)
        == (copies_in(plan_prints, print) >= 2 or archive_picks.any(pick => pick.print == print))
    }
  }

  plan_picks = recall_all(planned, plan_haul.parts, wanted, request)
  var plan = gather(planned, plan_haul, plan_picks)
  if plan.skipped > 0 and plan.boards == 0 {
    plan.problems.push("no planned board is chosen by --boards")
  }

  (plan, gather(archive, archive_haul, archive_picks))
}

// Takes each part's wanted boards, as places among its fingerprints.
fn recall_all(
  listing: Listing,
  parts: [Part],
  wanted: [List<Int>],
  request: Request,
) -> List<Picked> fails reading.Changed {
  claim if succeeds { are_chosen(result, request.range) }

  with_suspects = List.filled_by(wanted.size, at => at).filter(at => not wanted[at].is_empty())
  recalled = cores.map(with_suspects, at => checked_boards(listing, parts[at], wanted[at], request))
  prove every picks in recalled { are_chosen(picks, request.range) }
  recalled.flatten()
}

// Returns those of a part's wanted boards that it has to check. They keep their positions, so a
// skipped board still parts its neighbors.
fn checked_boards(listing: Listing, part: Part, wanted: [Int], request: Request) -> List<Picked>
    fails reading.Changed {
  claim if succeeds { are_chosen(result, request.range) }

  choice = part.span.choice(request.range)

  // A twin isn't read again for the sake of boards that it cedes.
  own = wanted.filter(position => not choice.cedes(position))
  checked_among(reading.recall(listing, part, own, request), choice)
}

fn checked_among(take picks: List<Picked>, choice: Choice) -> List<Picked> {
  claim result
    == (old picks).filter(pick => choice.gives(:checked, pick.placed.position, pick.placed.board))

  picks.retain(pick => choice.role(pick.placed.position, pick.placed.board) is :checked)
  picks
}

fn prints_of(parts: [Part]) -> List<read Fingerprints> {
  claim result.size == parts.size
  claim every at, part in parts { result[at].items() == part.kept.prints.items() }

  var sets = List<read Fingerprints>()
  for part in parts { sets.push(part.kept.prints) }
  sets
}

fn gather(listing: Listing, take haul: Haul, take picks: List<Picked>) -> Screened {
  Screened {
    sets: sets_of(listing, picks),
    boards: haul.parts.sum(part => part.kept.counts.checked),
    skipped: haul.parts.sum(part => part.kept.counts.skipped),
    left_out: haul.left_out,
    problems: problems_in(listing, take haul.flaws),
  }
}

fn sets_of(listing: Listing, take picks: List<Picked>) -> List<BoardSet> {
  claim every pick in old picks {
    any set in result { set.boards.has(pick.placed) }
  }

  claim every set in result {
    every placed in set.boards {
      any pick in old picks { pick.placed == placed }
    }
  }

  picks.sort_by(pick => pick.file)
  groups = picks.chunks_by(pick => pick.file)
  prove every pick in picks {
    any group in groups { group.has(pick) }
  }

  sets = groups.map(group => BoardSet {
    file: shown(listing, group[0].file),
    boards: group.map(pick => pick.placed),
  })

  prove every at, group in groups {
    every pick in group { sets[at].boards.has(pick.placed) }
  }

  sets
}

fn problems_in(listing: Listing, take flaws: List<(FileId, Flaw)>) -> List<Text> {
  claim result.size == old flaws.size

  flaws.sort_by(((file, _)) => file)
  flaws.map(((file, flaw)) => describe(flaw, shown(listing, file).name, listing.format(file)))
}

fn describe(flaw: Flaw, name: Str, format: Format) -> Text {
  match flaw {
    :unreadable(message) => message
    :no_deals => "{name}: no {format.name.upper_ascii()} deals in this file"
    :problem(problem) => match format.unit {
      :line => "{name}:{problem.location}: {problem.message}"
      :record => "{name}: record {problem.location}: {problem.message}"
    }
  }
}

fn shown(listing: Listing, file: FileId) -> ShownFile {
  name = printf.replace_control_chars(listing.source(file).name)
  ShownFile { name, unit: listing.format(file).unit }
}
