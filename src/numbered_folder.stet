// Saves files into a new folder, which is named by the lowest number that's free.
import file_details
import io

pub data File { name: Text, contents: Text }

// Returns the folder's number. `parent` is made if it's missing.
pub fn save(parent: Path, contents: [File]) -> Int {
  // None of these can replace a file, and only `remove_tree` can remove one.
  claim never uses files except [
    files.read,
    io.make_folders,
    file_details.make_folder,
    io.save_new,
    io.sync_parent,
    io.remove_folder_if_empty,
    io.remove_tree,
  ]
  claim before io.remove_tree(removed, _) { file_details.make_folder(path: removed) returned _ }

  was_there = io.exists(parent)
  save_in(parent, contents) catch e {
    // `e` is the failure to report, whatever happens here.
    if not was_there {
      _ = as_cleanup(() => io.remove_folder_if_empty(parent)) catch _ {}
    }

    fail e
  }
}

fn save_in(parent: Path, contents: [File]) -> Int {
  io.make_folders(parent)
  var number = 0
  loop {
    number += 1
    folder: Path = "{parent}/{number}"

    // This looks and takes the name in one step, so two viewers never share a folder. It doesn't
    // sync, since a failure there would leave the folder behind.
    file_details.make_folder(folder, 0o777, durable: false) catch io.Error { reason: :exists, .. } {
      continue
    }

    fill(folder, contents) catch e {
      as_cleanup(() => io.remove_tree(folder)) catch _ {}
      fail e
    }

    return number
  }
}

fn fill(folder: Path, contents: [File]) {
  for file in contents { io.save_new("{folder}/{file.name}", file.contents) }
  io.sync_parent(folder)
}
