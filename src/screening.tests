import system { FakeDisk }
import ./samples { exact_only, export_of }
import ./sources { Batch, Source }

with Fs, Disk, FileInfo, FileControl = FakeDisk.new()

fn folder(name: Str, files: Str) -> Listing {
  Listing { batches: [Batch(:in_folder(Source { name, path: "./{name}" }, files))] }
}

// Returns the number of boards, and then the names and positions of those that were kept.
fn outline(screened: Screened) -> Text {
  sets = screened.sets.map(set => " {set.file.name} {set.boards.map(placed => placed.position)}")
  "{screened.boards}{sets.join("")}"
}

type Pipe = nowhere | planned | archived

fn screened_folders(pipe: Pipe = :nowhere, range: BoardRange? = none) -> (Text, Text) {
  (plan, archive) = screen(
    Listing { ..folder("new", "a/gone/b/c"), has_pipe: pipe is :planned },
    Listing { ..folder("old", "a/b"), has_pipe: pipe is :archived },
    exact_only,
    range,
  )
  (outline(plan), outline(archive))
}

fn fill_disk() {
  Fs.files["new/a"] = export_of([1, 2, 3])
  Fs.files["new/b"] = export_of([4, 5])
  Fs.files["new/c"] = export_of([6, 7, 2])
  Fs.files["old/a"] = export_of([8, 9])
  Fs.files["old/b"] = export_of([10, 6, 3])
}

const expected = ("8 new/a [1, 2] new/c [0, 2]", "5 old/b [1, 2]")

test "only the boards that share a fingerprint are kept" {
  fill_disk()
  expect screened_folders(each(Pipe.all)) == expected
}

test "only the chosen planned boards are kept and counted, and they have their positions" {
  fill_disk()
  expect screened_folders(each(Pipe.all), BoardRange { from: 3, to: 9 })
    == ("2 new/a [2] new/c [2]", expected.1)
}

test "a planned file that changes between its readings is checked as it is now" {
  fill_disk()
  Fs.read.answer_next(:ok(export_of(each([u64(2), 3, 1], [u64(3), 2, 9], [u64(1), 2, 11]))))
  expect screened_folders() == expected
}

test "a planned file that's renumbered between its readings is chosen from as it is now" {
  fill_disk()
  Fs.read.answer_next(:ok(export_of([1, 2, 3]).replace("[Board \"", "[Board \"1")))
  expect screened_folders(range: BoardRange { from: 3, to: 9 }).0 == "1 new/a [2] new/c [2]"
}

test "nothing is read twice if there's a pipe" {
  fill_disk()
  Fs.read.answer_next(:ok(export_of([2])))
  expect screened_folders(each(Pipe.planned, :archived))
    == ("6 new/a [0] new/c [0, 2]", "5 old/b [1]")
}
