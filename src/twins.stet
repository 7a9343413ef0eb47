// Decides which files of one name and folder are only another's deals, saved in a later format.
import ./formats { Format }
import ./pbn { Contents }
import ./sources { FileId }

pub data Namesake { id: FileId, format: Format, contents: Contents }

pub fn without_twins(files: [Namesake]) -> List<Namesake> {
  files.filter(file => not files.any(other => other.stands_for(file)))
}

fn Namesake.stands_for(self, other: Namesake) -> Bool {
  Int(@format) < Int(other.format)
    and @is_flawless()
    and other.is_flawless()
    and @contents.boards.map(board => board.deal) == other.contents.boards.map(board => board.deal)
}

// Having no deals is a problem too.
fn Namesake.is_flawless(self) -> Bool {
  @contents.problems.is_empty() and not @contents.boards.is_empty()
}
