import system { FakeDisk }
import tasks

with Fs, Disk, FileInfo, FileControl = FakeDisk.new()

fn three_files(contents: Str) -> List<File> {
  "a b c".words().map(name => File { name, contents: "{name}: {contents}" })
}

fn has_files(number: Int, contents: Str) -> Bool {
  io.list_names("out/{number}") == ["a", "b", "c"]
    and three_files(contents).all(file => io.read_text("out/{number}/{file.name}") == file.contents)
}

fn all_names() -> List<Text> { io.walk(".", _ => true).map(entry => copy entry.name) }

test "a save takes the lowest number that names nothing" {
  io.make_folders("out/1")
  io.save("out/2", "mine")
  io.make_folders("out/4")
  file_details.make_symlink("gone", "out/6")
  expect ["x", "y", "z"].map(contents => save("out", three_files(contents))) == [3, 5, 7]
  expect has_files(3, "x") and has_files(5, "y") and has_files(7, "z")
  expect io.list_names("out/1").is_empty() and io.read_text("out/2") == "mine"
}

test "a save that fills the disk leaves nothing behind" {
  if each(false, true) { io.make_folders("out") }
  before = all_names()
  Fs.free_bytes = each(0..15)
  expect save("out", three_files("12")) fails io.Error { reason: :full, .. }
  expect all_names() == before
}

test "whichever call of the disk fails, a save is whole or gone, and earlier ones stay" {
  has_earlier = each(false, true)
  if has_earlier { _ = save("out", three_files("old")) }
  before = all_names()
  calls = each(0..=150)
  Fs.failing_calls = [calls]
  saved = some(save("out", three_files("new"))) catch _ { none }

  // That's more calls than a save makes, so each of them has had its turn.
  if calls == 150 { expect not Fs.failing_calls.is_empty() }
  Fs.failing_calls = []
  if saved is some(number) { expect has_files(number, "new") } else { expect all_names() == before }
  if has_earlier { expect has_files(1, "old") }
}

test "saves at the same time each get a folder of their own" {
  numbers = tasks.map_index(3, at => save("out", three_files("{at}")))
  expect numbers.sorted() == [1, 2, 3]
  for at, number in numbers { expect has_files(number, "{at}") }
}
