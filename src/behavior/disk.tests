// Changes the simulated disk in the ways that writing a file can't.
import file_details
import random
import system
import server/scenarios

pub fn make_link(target: Str, at: Str) {
  scenarios.main_host().edit_disk((edit disk) => {
    with Fs, Disk, FileInfo, FileControl = edit disk {
      file_details.make_symlink(system.any_path(target), system.any_path(at))
    } catch e {
      panic("{e}")
    }
  })
}

pub fn set_mode(path: Str, mode: Int) {
  scenarios.main_host().edit_disk((edit disk) => {
    with Fs, Disk, FileInfo, FileControl = edit disk {
      file_details.chmod(system.any_path(path), mode)
    } catch e {
      panic("{e}")
    }
  })
}

// Returns one of the ways to name this file or folder, and may make a link that's called `link`.
pub fn respelled(path: Str, link: Str, edit rng: random.Rng) -> Text {
  match rng.below(7) {
    0 => "./{path}"
    1 => "/here/{path}"
    2 => "club/b/../../{path.replace("/", "//")}"
    3 => {
      make_link(path, link)
      link
    }
    4 => {
      make_link("club/b/c", link)
      "{link}/../../../{path}"
    }
    else => path
  }
}
