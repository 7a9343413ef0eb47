// Finds and loads the files that the director names. Whatever can't be read becomes a problem.
import cli
import file_details
import io
import printf
import ./pbn
import ./repeats { BoardSet }

pub data Source { name: Text, path: Path }

pub data Loaded { set: BoardSet, problems: List<Text> }

// `passed_over` counts the files in folders that aren't named as PBN files.
pub data Listing { sources: List<Source> = [], problems: List<Text> = [], passed_over: Int = 0 }

pub fn list(named: [cli.File]) -> Listing {
  var listing = Listing {}
  for file in named {
    listing.add(Source { name: file.text(), path: file.path() }) catch e {
      listing.problems.push(e.unquoted())
    }
  }

  listing
}

fn Listing.add(edit self, source: Source) {
  if io.stat(source.path)?.kind != :folder { return @sources.push(source) }

  sources_before = @sources.size
  @add_folder(source)
  if @sources.size == sources_before {
    @problems.push("{source.name}: no .pbn files in this folder")
  }
}

// This isn't io.walk, where one entry that can't be looked up hides all the others in its folder.
fn Listing.add_folder(edit self, folder: Source) fails io.Error {
  for name in io.list_names(folder.path) {
    entry = Source { name: "{folder.name.trim_suffix("/")}/{name}", path: "{folder.path}/{name}" }
    @add_entry(entry) catch e { @problems.push(e.unquoted()) }
  }
}

fn Listing.add_entry(edit self, entry: Source) fails io.Error {
  details =
    file_details.metadata(entry.path, follow: false) else fail io.error(entry.path, :missing)
  if details.kind is :folder {
    @add_folder(entry)
  } else if details.kind is :link {
    @problems.push("{entry.name}: this link wasn't followed, and may lead to more deals")
  } else if entry.name.bytes.ends_with_no_case_ascii(".pbn") {
    @sources.push(entry)
  } else {
    @passed_over += 1
  }
}

pub fn Source.load(self) -> Loaded {
  name = printf.replace_control_chars(@name)
  bytes = io.read(@path) catch e {
    return Loaded { set: BoardSet { name, boards: [] }, problems: [e.unquoted()] }
  }

  pbn.Contents { boards, problems } = pbn.parse_file(bytes)
  var messages = problems.map(problem => "{name}:{problem.line}: {problem.message}")
  if boards.is_empty() and problems.is_empty() {
    messages.push("{name}: no PBN deals in this file")
  }

  Loaded { set: BoardSet { name, boards }, problems: messages }
}
