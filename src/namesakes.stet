// Finds the files that could be twins, going by their names alone.
import cores
import io
import ./formats { Format }
import ./sources { Batch, FileId, Listing, Source }

// Returns the groups of files that are in one folder, have the same name before the ending, and
// aren't all in one format.
pub fn find(listing: Listing) -> List<List<FileId>> {
  // This spares an archive of PBN alone from looking up any paths.
  if listing.batches.all(batch => is_all_pbn(batch)) { return [] }

  var groups = Map<Text, List<(FileId, Format)>>()
  for batch, files in cores.map(listing.batches, batch => stems_and_formats(batch)) {
    for index, (stem, format) in files {
      groups.get_or_insert(stem, []).push((FileId { batch, index }, format))
    }
  }

  groups.filter_map((_, group) => if group.any(((_, format)) => format != group[0].1) {
    group.map(((file, _)) => file)
  } else {
    none
  })
}

fn is_all_pbn(batch: Batch) -> Bool {
  match batch {
    :lone(source) => formats.of(source.name) is :pbn
    :in_folder(_, names) => names.split('/').all(name => formats.of(name) is :pbn)
  }
}

// A file's stem is its real path, without the ending.
fn stems_and_formats(batch: Batch) -> List<(Text, Format)> {
  match batch {
    :lone(source) => [(without_ending(real_path(source)), formats.of(source.name))]
    :in_folder(folder, names) => {
      above = real_path(folder)
      names.split('/')
        .map(name => (without_ending("{above.trim_suffix("/")}/{name}"), formats.of(name)))
    }
  }
}

// A pipe from the shell has none. At worst, going by the spelling has twins each checked in full.
fn real_path(source: Source) -> Text {
  io.real_path(source.path) catch _ { source.name }
}

fn without_ending(path: Str) -> Text {
  (stem, some(ending)) = path.cut_last('.') else return path
  if ending.has('/') { path } else { stem }
}

expect ["/a/may.pbn", "/a/may.2.lin", "/a.b/may", "may"].map(path => without_ending(path))
  == ["/a/may", "/a/may.2", "/a.b/may", "may"]
