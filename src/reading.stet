// Loads the files of a listing. Whatever can't be read becomes a problem.
import io
import printf
import ./pbn
import ./repeats { BoardSet }
import ./sources { Batch, Source }

pub data Loaded { set: BoardSet, problems: List<Text> }

pub fn load(batch: Batch) -> List<Loaded> {
  match batch {
    :lone(source) => [load_file(source, () => io.read(source.path))]
    :in_folder(folder, names) => {
      // A name is quicker to find in an open folder than by its whole path.
      opened = some(io.Folder.open_to_read(folder.path)) catch _ { none }
      names.split('/').map(name => {
        source = folder.below(name)
        load_file(source, () => {
          if opened is some(open) {
            { return open.read(name) } catch _ {}
          }

          io.read(source.path)
        })
      })
    }
  }
}

fn load_file(source: Source, read_bytes: fn() -> List<u8> fails io.Error) -> Loaded {
  name = printf.replace_control_chars(source.name)
  bytes = read_bytes() catch e {
    return Loaded { set: BoardSet { name, boards: [] }, problems: [e.unquoted()] }
  }

  pbn.Contents { boards, problems } = pbn.parse_file(bytes)
  var messages = problems.map(problem => "{name}:{problem.line}: {problem.message}")
  if boards.is_empty() and problems.is_empty() {
    messages.push("{name}: no PBN deals in this file")
  }

  Loaded { set: BoardSet { name, boards }, problems: messages }
}
