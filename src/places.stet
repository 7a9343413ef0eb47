// Works out where the names on a command line lead, however they're spelled.
//
// Files are told apart by their real paths, since some disks give two files one inode. The links in
// a folder aren't followed, so an entry's real path is its folder's, a slash and its own name.
import cli
import cores
import io

// `first` is the position of the first name that leads here.
pub data Place { first: Int, path: Path, real_path: Text? = none }

// `of_name` has each name's place. `in_folder` has them by their folder's real path and their name.
pub type Places {
  pub readonly of_name: List<Place>,
  firsts: Map<Identity, Int> = Map(),
  in_folder: Map<Text, Map<Text, Place>> = Map(),
}

// A pipe from the shell has no real path, and a name that can't be looked up has only its spelling.
type Identity = real_path(Text) | inode(Int, Int) | spelling(Text)

// Takes every name to lead to a place of its own.
pub fn Places.apart(named: [cli.File]) -> Places {
  Places {
    of_name: List.filled_by(named.size, first => Place { first, path: named[first].path() }),
  }
}

pub fn Places.look_up(named: [cli.File]) -> Places {
  var places = Places.apart(named)
  for at, identity in cores.map(named, file => identify(file)) {
    edit place = places.of_name[at]
    place.first = places.firsts.get_or_insert(identity, at)
    :real_path(real_path) = identity else continue
    place.real_path = real_path
    if place.first == at and real_path.cut_last('/') is (folder, some(name)) {
      places.in_folder.get_or_insert(folder, Map())[name] = place
    }
  }

  places
}

// Returns the entries of the folder with this real path that are named outright.
pub fn Places.named_in(self, real_path: Text?) -> Map<Text, Place> {
  folder = real_path else return Map()
  @in_folder.get(folder) else Map()
}

// Returns the first name that couldn't be looked up and is spelled like this one.
pub fn Places.first_spelled(self, name: Str) -> Int? { @firsts.get(spelling_of(name)) }

fn identify(file: cli.File) -> Identity {
  if (some(io.real_path(file.path())) catch _ { none }) is some(real_path) {
    // Without its slash, the root joins to an entry's name as any other folder does.
    return :real_path(real_path.trim_suffix("/"))
  }

  details = (io.stat(file.path()) catch _ { none }) else return spelling_of(file.text())
  :inode(details.device, details.inode)
}

fn spelling_of(name: Str) -> Identity {
  steps = name.split('/').filter(step => step != "" and step != ".").join("/")
  :spelling(if name.starts_with("/") { "/{steps}" } else { steps })
}
