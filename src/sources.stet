// Finds the files that the director names. Whatever can't be listed becomes a problem.
import cli
import cores
import file_details
import io
import system
import ./formats { Format, is_deal_file }
import ./places { Place, Places }

pub data Source { name: Text, path: Path }

// A folder's files have their names in one text, with slashes between them, which takes a fraction
// of the memory that a Source for each would.
pub type Files = lone(Source) | in_folder(Source, Text)

// The files that one core reads at a time, and the format of each.
pub type Batch { pub readonly files: Files, pub readonly formats: List<Format> }

// `passed_over` counts the files in folders that aren't named as deal files. A device counts as a
// pipe, since neither can be read twice.
pub data Listing {
  batches: List<Batch> = [],
  problems: List<Text> = [],
  passed_over: Int = 0,
  has_pipe: Bool = false,
}

// A file's batch, and its place in that batch.
pub data FileId { batch: Int, index: Int }

pub FileId is Ordered

// `kind` is :unknown if it has to be looked up.
data Entry { name: Text, kind: system.FileKind }

// What to do with a file that several names lead to.
pub type Overlap = read_each_time | read_once

data Folder { source: Source, real_path: Text?, is_named: Bool }

// A listing is made by replacing each folder with the items in it, until there are none left.
type Item =
  | folder(Folder)
  | files(Batch)
  | pipe(Source)
  | problem(Text)
  | other_files(Int)
  | end_of_named(Text)

// Both numbers are positions among the names. The item was reached `from` one of them, and `place`
// is the first name for the item itself, or else for the nearest folder above it that has one.
data Reached { from: Int, place: Int, item: Item }

// What one name has reached. A file is old if an earlier name reached it too.
data Tally { has_deal_file: Bool = false, has_new_file: Bool = false, has_old_file: Bool = false }

pub fn Source.below(self, name: Str) -> Source {
  Source { name: "{@name.trim_suffix("/")}/{name}", path: "{@path}/{name}" }
}

// A file's format goes by the name that it's reached under.
pub fn Batch.new(take files: Files) -> Batch {
  by_name = match files {
    :lone(source) => [formats.of(source.name)]
    :in_folder(_, names) => names.split('/').map(name => formats.of(name))
  }

  Batch { files, formats: by_name }
}

pub fn Listing.format(self, file: FileId) -> Format { @batches[file.batch].formats[file.index] }

pub fn Listing.source(self, file: FileId) -> Source {
  match @batches[file.batch].files {
    :lone(source) => source
    :in_folder(folder, names) =>
      folder.below(names.split('/').get(file.index) else panic("a file's id comes from its batch"))
  }
}

pub fn list(named: [cli.File], overlap: Overlap) -> Listing {
  places = if overlap is :read_once { Places.look_up(named) } else { Places.apart(named) }
  var reached = List.filled_by(named.size, from => {
    place = places.of_name[from]
    source = Source { name: named[from].text(), path: place.path }
    Reached { from, place: place.first, item: named_item(source, place.real_path) }
  })

  while reached.any(next => next.item is :folder(_)) { reached = open_folders(reached, places) }
  gather(reached, named.size)
}

// What's in a place is kept only from the first name that reaches that place.
fn gather(take reached: List<Reached>, names: Size) -> Listing {
  var listing = Listing {}, first_from = Map<Int, Int>(), tallies = List.filled(names, Tally {})
  for next in take reached {
    Reached { from, place, item } = take next
    is_new = first_from.get_or_insert(place, from) == from
    tallies[from].add(item, is_new)
    if not is_new { continue }
    match take item {
      :folder(_) => panic("every folder has been opened")
      :files(batch) => listing.batches.push(batch)
      :pipe(source) => {
        listing.batches.push(Batch(:lone(source)))
        listing.has_pipe = true
      }
      :problem(message) => listing.problems.push(message)
      :other_files(count) => listing.passed_over += count
      :end_of_named(name) => if tallies[from].lacks_deal_files() {
        listing.problems.push("{name}: no .pbn, .lin, .dup or .bri files in this folder")
      }
    }
  }

  listing
}

fn Tally.add(edit self, item: Item, is_new: Bool) {
  match item {
    :folder(_) | :other_files(0) | :end_of_named(_) => return
    :files(Batch { files: :in_folder(_, _), .. }) => @has_deal_file = true
    :files(Batch { files: :lone(source), .. }) | :pipe(source) => if is_deal_file(source.name) {
      @has_deal_file = true
    }
    :problem(_) | :other_files(_) => {}
  }

  if is_new { @has_new_file = true } else { @has_old_file = true }
}

// A folder whose files were all reached before needs none.
fn Tally.lacks_deal_files(self) -> Bool {
  not @has_deal_file and (@has_new_file or not @has_old_file)
}

fn named_item(take source: Source, take real_path: Text?) -> Item {
  details = io.stat(source.path) catch e { return :problem(e.unquoted()) }
  kind = details?.kind else :file
  if kind is :folder {
    :folder(Folder { source, real_path, is_named: true })
  } else {
    lone_item(source, kind)
  }
}

fn lone_item(take source: Source, kind: system.FileKind) -> Item {
  if kind is :file { :files(Batch(:lone(source))) } else { :pipe(source) }
}

// Opens all the folders of one depth, on several cores.
fn open_folders(take reached: List<Reached>, places: Places) -> List<Reached> {
  folders = reached.filter_map(next => if next.item is :folder(folder) {
    (folder, next.from, next.place)
  } else {
    none
  })

  var contents =
    cores.map(folders, ((folder, from, place)) => items_in(folder, from, place, places))
  var opened = List<Reached>(), done = 0
  for next in take reached {
    if next.item is :folder(_) {
      opened.append(contents[done].take())
      done += 1
    } else {
      opened.push(next)
    }
  }

  opened
}

// This isn't io.walk, where one entry that can't be looked up hides all the others in its folder.
fn items_in(folder: Folder, from: Int, place: Int, places: Places) -> List<Reached> {
  entries = entries_of(folder.source) catch e {
    return [Reached { from, place, item: :problem(e.unquoted()) }]
  }

  // Each batch opens the folder again, but a folder that's alone should still reach several cores.
  batch_size = entries.size.ceil_div(4).clamp(16, 128)
  named = places.named_in(folder.real_path)
  var reached = List<Reached>(), other_files = 0
  for run in entries.chunks_by(entry => fits_a_batch(entry, named)) {
    if fits_a_batch(run[0], named) {
      for batch in run.chunks(batch_size) {
        names = batch.map(entry => entry.name[..]).join("/")
        reached.push(Reached { from, place, item: :files(Batch(:in_folder(folder.source, names))) })
      }

      continue
    }

    for entry in run {
      own = named.get(entry.name)
      found = odd_item(folder, entry, own) catch e {
        spelled = places.first_spelled(folder.source.below(entry.name).name)
        reached.push(Reached {
          from,
          place: own?.first else spelled else place,
          item: :problem(e.unquoted()),
        })

        continue
      }

      if found is some(item) {
        reached.push(Reached { from, place: own?.first else place, item })
      } else {
        other_files += 1
      }
    }
  }

  reached.push(Reached { from, place, item: :other_files(other_files) })
  if folder.is_named {
    reached.push(Reached { from, place, item: :end_of_named(folder.source.name) })
  }

  reached
}

// A file that's also named outright is a place of its own, so it can't share a batch.
fn fits_a_batch(entry: Entry, named: Map<Text, Place>) -> Bool {
  entry.kind is :file and is_deal_file(entry.name) and not named.has(entry.name)
}

// Returns none for a file that isn't named as a deal file, unless it's also `named` outright.
fn odd_item(folder: Folder, entry: Entry, named: read Place?) -> Item? {
  source = folder.source.below(entry.name)
  kind = if entry.kind is :unknown { look_up(source) } else { entry.kind }
  if kind is :folder {
    real_path = folder.real_path.map(above => "{above}/{entry.name}")
    :folder(Folder { source, real_path, is_named: false })
  } else if kind is :link {
    :problem("{source.name}: this link wasn't followed, and may lead to more deals")
  } else if named is some(place) and kind is not :file {
    // A pipe can only be opened by a path from the command line.
    :pipe(Source { name: source.name, path: place.path })
  } else if named is not none or is_deal_file(entry.name) {
    lone_item(source, kind)
  } else {
    none
  }
}

fn look_up(entry: Source) -> system.FileKind {
  details =
    file_details.metadata(entry.path, follow: false) else fail io.error(entry.path, :missing)
  details.kind
}

// Returns a folder's entries in order of name. Most disks list their kinds too, which saves looking
// each one up. If that goes wrong, the plain way is left to say why.
fn entries_of(folder: Source) -> List<Entry> {
  if (entries_with_kinds(folder) catch _ { none }) is some(entries) { return entries }
  io.list_names(folder.path).map(name => Entry { name, kind: :unknown })
}

fn entries_with_kinds(folder: Source) -> List<Entry>? {
  opened = io.Folder.open_to_read(folder.path)
  :ok(entries) = FileInfo.read_folder(opened.handle) else return none

  // This fails in a folder that may be listed but not entered.
  if entries.first() is some(entry) { _ = opened.stat(entry.text()) }
  entries
    .map(entry => Entry { name: entry.text(), kind: entry.kind })
    .sorted_by(entry => entry.name[..])
}
