// Loads the files that the director names. Whatever can't be read becomes a problem to report.
import io
import printf
import ./pbn
import ./repeats { BoardSet }

pub data Source { name: Text, path: Path }

pub data Loaded { set: BoardSet, problems: List<Text> }

pub fn Source.load(self) -> Loaded {
  name = printf.replace_control_chars(@name)
  bytes = io.read(@path) catch e {
    return Loaded { set: BoardSet { name, boards: [] }, problems: [e.unquoted()] }
  }

  pbn.Contents { boards, problems } = pbn.parse_file(bytes)
  var messages = problems.map(problem => "{name}:{problem.line}: {problem.message}")
  if boards.is_empty() and problems.is_empty() {
    messages.push("{name}: no PBN deals in this file")
  }

  Loaded { set: BoardSet { name, boards }, problems: messages }
}
