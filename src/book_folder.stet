// Finds the folder for a book free of pages, and keeps other runs out of it.
import io

pub data FolderInUse { page_name: Text }

// A lock is on a folder and not on its name, which may pass to another folder at any time. So pages
// are saved through `folder`, and never by path.
pub type Reserved { pub readonly folder: io.Folder, lock: io.Lock }

// Looks at the folder without making it, and without waiting for another run.
pub fn check(path: Path) {
  names = io.list_names(path) catch io.Error { reason: :missing, .. } { [] }
  refuse_if_in_use(names)
}

// Makes the folder if it's missing, and waits for any other run that has reserved it.
pub fn reserve(path: Path) -> Reserved {
  loop {
    folder = io.Folder.open_or_create(path)
    lock = folder.lock()
    if is_at(folder, path) {
      refuse_if_in_use(folder.list_names())
      return Reserved { folder, lock }
    }
  }
}

// Checks the folder again, or reserves the one that has replaced it.
pub fn Reserved.renewed(take self, path: Path) -> Reserved {
  if is_at(@folder, path) {
    refuse_if_in_use(@folder.list_names())
    return self
  }

  // A run that waited with a lock in hand could be waiting for one that wants it.
  _ = take self
  reserve(path)
}

fn is_at(folder: io.Folder, path: Path) -> Bool {
  folder.stat() is some(opened) and io.stat(path) is some(named) and opened.is_same_file(named)
}

pub fn refuse_if_in_use(names: [Text]) {
  claim fails == any name in names { name.starts_with("page-") }

  if names.first_where(name => name.starts_with("page-")) is some(page_name) {
    fail FolderInUse { page_name }
  }
}
