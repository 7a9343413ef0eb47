// Finds the files that could be twins, going by their names alone.
import cores
import io
import ./sources { FileId, Files, Listing, Source }

// Returns the groups of files that are in one folder, have the same name before the ending, and
// aren't all in one format.
pub fn find(listing: Listing) -> List<List<FileId>> {
  // This spares an archive of PBN alone from looking up any paths.
  if listing.batches.all(batch => batch.formats.all(format => format is :pbn)) { return [] }

  var groups = Map<Text, List<FileId>>()
  for batch, stems in cores.map(listing.batches, batch => stems_of(batch.files)) {
    for index, stem in stems { groups.get_or_insert(stem, []).push(FileId { batch, index }) }
  }

  groups.filter_map((_, group) => if is_mixed(group, listing) { group } else { none })
}

fn is_mixed(group: [FileId], listing: Listing) -> Bool {
  group.any(file => listing.format(file) != listing.format(group[0]))
}

// A file's stem is its real path, without the ending.
fn stems_of(files: Files) -> List<Text> {
  match files {
    :lone(source) => [without_ending(real_path(source))]
    :in_folder(folder, names) => {
      above = real_path(folder)
      names.split('/').map(name => without_ending("{above.trim_suffix("/")}/{name}"))
    }
  }
}

// A pipe from the shell has none. At worst, going by the spelling has twins each checked in full.
fn real_path(source: Source) -> Text {
  io.real_path(source.path) catch _ { source.name }
}

fn without_ending(path: Str) -> Text {
  (stem, some(ending)) = path.cut_last('.') else return path
  if ending.has('/') { path } else { stem }
}

expect ["/a/may.pbn", "/a/may.2.lin", "/a.b/may", "may"].map(path => without_ending(path))
  == ["/a/may", "/a/may.2", "/a.b/may", "may"]
