// Finds the files that the director names. Whatever can't be listed becomes a problem.
import cli
import cores
import file_details
import io
import system

pub data Source { name: Text, path: Path }

// The files that one core reads at a time. A folder's have their names in one text, with slashes
// between them, which takes a fraction of the memory that a Source for each would.
pub type Batch = lone(Source) | in_folder(Source, Text)

// `passed_over` counts the files in folders that aren't named as PBN files. A device counts as a
// pipe, since neither can be read twice.
pub data Listing {
  batches: List<Batch> = [],
  problems: List<Text> = [],
  passed_over: Int = 0,
  has_pipe: Bool = false,
}

// A file's batch, and its place in that batch.
pub data FileId { batch: Int, index: Int }

pub FileId is Ordered

// `kind` is :unknown if it has to be looked up.
data Entry { name: Text, kind: system.FileKind }

// A listing is made by replacing each folder with the items in it, until there are none left.
type Item =
  | folder(Source, is_named: Bool)
  | files(Batch)
  | pipe(Source)
  | problem(Text)
  | other_files(Int)
  | start_of_named
  | end_of_named(Text)

pub fn Source.below(self, name: Str) -> Source {
  Source { name: "{@name.trim_suffix("/")}/{name}", path: "{@path}/{name}" }
}

pub fn Listing.source(self, file: FileId) -> Source {
  match @batches[file.batch] {
    :lone(source) => source
    :in_folder(folder, names) =>
      folder.below(names.split('/').get(file.index) else panic("a file's id comes from its batch"))
  }
}

pub fn list(named: [cli.File]) -> Listing {
  var items = named.map(file => named_item(Source { name: file.text(), path: file.path() }))
  while items.any(item => item is :folder(_, _)) { items = open_folders(items) }

  var listing = Listing {}, batches_before = 0
  for item in take items {
    match take item {
      :folder(_, _) => panic("every folder has been opened")
      :files(batch) => listing.batches.push(batch)
      :pipe(source) => {
        listing.batches.push(:lone(source))
        listing.has_pipe = true
      }
      :problem(message) => listing.problems.push(message)
      :other_files(count) => listing.passed_over += count
      :start_of_named => batches_before = listing.batches.size
      :end_of_named(name) => if listing.batches.size == batches_before {
        listing.problems.push("{name}: no .pbn files in this folder")
      }
    }
  }

  listing
}

fn named_item(take source: Source) -> Item {
  details = io.stat(source.path) catch e { return :problem(e.unquoted()) }
  kind = details?.kind else :file
  if kind is :folder { :folder(source, is_named: true) } else { lone_item(source, kind) }
}

fn lone_item(take source: Source, kind: system.FileKind) -> Item {
  if kind is :file { :files(:lone(source)) } else { :pipe(source) }
}

// Opens all the folders of one depth, on several cores.
fn open_folders(take items: List<Item>) -> List<Item> {
  folders = items.filter_map(item => if item is :folder(folder, is_named) {
    (folder, is_named)
  } else {
    none
  })

  var contents = cores.map(folders, ((folder, is_named)) => items_in(folder, is_named))
  var opened = List<Item>(), next = 0
  for item in take items {
    if item is :folder(_, _) {
      opened.append(contents[next].take())
      next += 1
    } else {
      opened.push(item)
    }
  }

  opened
}

// This isn't io.walk, where one entry that can't be looked up hides all the others in its folder.
fn items_in(folder: Source, is_named: Bool) -> List<Item> {
  entries = entries_of(folder) catch e { return [:problem(e.unquoted())] }

  // Each batch opens the folder again, but a folder that's alone should still reach several cores.
  batch_size = entries.size.ceil_div(4).clamp(16, 128)
  var items = List<Item>(), other_files = 0
  if is_named { items.push(:start_of_named) }
  for run in entries.chunks_by(is_pbn_file) {
    if is_pbn_file(run[0]) {
      for batch in run.chunks(batch_size) {
        items.push(:files(:in_folder(folder, batch.map(entry => entry.name[..]).join("/"))))
      }

      continue
    }

    for entry in run {
      item = odd_item(folder.below(entry.name), entry.kind) catch e {
        some(Item.problem(e.unquoted()))
      }

      if item is some(found) { items.push(found) } else { other_files += 1 }
    }
  }

  items.push(:other_files(other_files))
  if is_named { items.push(:end_of_named(folder.name)) }
  items
}

fn is_pbn_file(entry: Entry) -> Bool {
  entry.kind is :file and entry.name.bytes.ends_with_no_case_ascii(".pbn")
}

// Returns none for a file that isn't named as a PBN file.
fn odd_item(take entry: Source, listed_kind: system.FileKind) -> Item? {
  kind = if listed_kind is :unknown { look_up(entry) } else { listed_kind }
  if kind is :folder {
    :folder(entry, is_named: false)
  } else if kind is :link {
    :problem("{entry.name}: this link wasn't followed, and may lead to more deals")
  } else if entry.name.bytes.ends_with_no_case_ascii(".pbn") {
    lone_item(entry, kind)
  } else {
    none
  }
}

fn look_up(entry: Source) -> system.FileKind {
  details =
    file_details.metadata(entry.path, follow: false) else fail io.error(entry.path, :missing)
  details.kind
}

// Returns a folder's entries in order of name. Most disks list their kinds too, which saves looking
// each one up. If that goes wrong, the plain way is left to say why.
fn entries_of(folder: Source) -> List<Entry> {
  if (entries_with_kinds(folder) catch _ { none }) is some(entries) { return entries }
  io.list_names(folder.path).map(name => Entry { name, kind: :unknown })
}

fn entries_with_kinds(folder: Source) -> List<Entry>? {
  opened = io.Folder.open_to_read(folder.path)
  :ok(entries) = FileInfo.read_folder(opened.handle) else return none

  // This fails in a folder that may be listed but not entered.
  if entries.first() is some(entry) { _ = opened.stat(entry.text()) }
  entries
    .map(entry => Entry { name: entry.text(), kind: entry.kind })
    .sorted_by(entry => entry.name[..])
}
