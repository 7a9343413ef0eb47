// The pairs of boards that the plain version finds, and those that a report lists.
import ../model { PlainRules }
import ./deal_files { SavedBoard }

pub data Pair { planned: SavedBoard, earlier: SavedBoard, label: Text }

pub fn plain_pairs(planned: [SavedBoard], archived: [SavedBoard], rules: PlainRules) -> List<Pair> {
  var pairs = List<Pair>()
  for at, board in planned {
    for earlier in archived + planned[..at] {
      moved = model.fewest_moved(earlier.deal, board.deal, rules) else continue
      pairs.push(Pair { planned: board, earlier, label: if moved == 0 { "exact" } else { "near" } })
    }
  }

  pairs
}

// How the report has to begin its line about this pair.
pub fn Pair.shown(self) -> Text { "  {@label}: {@planned.shown()} is {@earlier.shown()}" }

// Whether this pair comes next after that one in a run.
pub fn Pair.follows(self, before: Pair) -> Bool {
  @label == before.label and is_next(@planned, before.planned) and is_next(@earlier, before.earlier)
}

fn is_next(board: SavedBoard, before: SavedBoard) -> Bool {
  (board.file, board.position, board.number)
    == (before.file, before.position + 1, before.number + 1)
}

// Returns how each of a report's lines about a pair begins.
pub fn pairs_in(report: Str) -> List<Text> {
  report.lines().filter(line => line.contains("(line ")).map(line => "{line.cut_last(')').0})")
}
