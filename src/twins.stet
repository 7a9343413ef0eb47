// Decides which files of one name and folder are only another's deals, saved in a later format.
import ./formats { Format }
import ./pbn { Contents }
import ./sources { FileId }

pub data Namesake { id: FileId, format: Format, contents: Contents }

pub spec fn has_problem(contents: Contents) -> Bool {
  contents.problems.size > 0 or contents.boards.size == 0
}

pub spec fn have_same_deals(a: Contents, b: Contents) -> Bool {
  a.boards.size == b.boards.size
    and every at, board in a.boards { board.deal.layout == b.boards[at].deal.layout }
}

spec fn is_earlier_twin(first: Namesake, later: Namesake) -> Bool {
  (first.format, later.format) is (:pbn, :lin | :dup | :bri) | (:lin, :dup | :bri) | (:dup, :bri)
    and not has_problem(first.contents)
    and not has_problem(later.contents)
    and have_same_deals(first.contents, later.contents)
}

pub fn without_twins(files: [Namesake]) -> List<Namesake> {
  claim result == files.filter(file => not files.any(other => is_earlier_twin(other, file)))

  // Leaving out a twin hides no problem and no deal.
  claim every file in files {
    if has_problem(file.contents) { result.has(file) }
  }

  claim every file in files {
    any kept in result { have_same_deals(kept.contents, file.contents) }
  }

  files.filter(file => not files.any(other => other.stands_for(file)))
}

fn Namesake.stands_for(self, other: Namesake) -> Bool {
  claim result == is_earlier_twin(self, other)

  Int(@format) < Int(other.format)
    and @is_flawless()
    and other.is_flawless()
    and @contents.boards.map(board => board.deal) == other.contents.boards.map(board => board.deal)
}

// Having no deals is a problem too.
fn Namesake.is_flawless(self) -> Bool {
  @contents.problems.is_empty() and not @contents.boards.is_empty()
}
