// What reading a listing leaves: a part for each core's turn, and the files' flaws.
import ./board_range { BoardRange }
import ./choices { Choice }
import ./flaws { Flaw, WholeFile }
import ./kept { Kept, Request }
import ./pbn { Mark }
import ./sources { FileId }

// Where a part's boards are from.
pub type Span =
  // Each of a batch's files, from this one on, is a stretch.
  | files(first: FileId)
  // A large file's stretches lie between the marks, which are only kept if the boards aren't.
  | piece(FileId, first_position: Int, marks: List<Mark>)
  // A file that was compared with its namesakes is one stretch, and may cede boards to a twin.
  | namesake(FileId, ceded: List<Bool>)

pub data Part { span: Span, kept: Kept = Kept {} }

// All that was read of some files. `left_out` counts the twins that aren't in any part.
pub data Haul { parts: List<Part> = [], flaws: List<(FileId, Flaw)> = [], left_out: Int = 0 }

pub fn Span.choice(self, range: BoardRange?) -> Choice {
  match self {
    :files(_) | :piece(_, _, _) => Choice { range }
    :namesake(_, ceded) => Choice { range, ceded }
  }
}

pub fn Haul.append(edit self, take more: Haul) {
  @parts.append(take more.parts)
  @flaws.append(take more.flaws)
  @left_out += more.left_out
}

// Takes in a file that was read whole, as the next stretch of a part that's being filled.
pub fn Haul.add_file(edit self, edit part: Part, id: FileId, whole: WholeFile, request: Request) {
  // A file with a problem, or with no boards, leaves a flaw.
  claim if whole.flaws.size > 0 or whole.boards.is_empty() { @flaws.size > old @flaws.size }
  claim (old @flaws).is_prefix_of(@flaws)

  @add_flaws(id, whole.flaws)
  part.kept.add_stretch(id, 0, whole.boards, part.span.choice(request.range), request)
}

pub fn Haul.add_flaws(edit self, id: FileId, take more: List<Flaw>) {
  for flaw in take more { @flaws.push((id, flaw)) }
}

pub fn Haul.add_part(edit self, take part: Part) {
  part.kept.shrink_to_fit()
  @parts.push(part)
}
