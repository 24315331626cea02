// Locks the folder for a book, looks for pages in it, and saves them. book_command.stet says when.
import io
import ./book { Book, Page }
import ./book_picture

// Every page's name begins with this, and any name that does is taken for another book's page.
const page_prefix = "page-"

pub data FolderInUse { page_name: Text }

// A lock is on a folder and not on its path, which may pass to another folder at any time. So pages
// are listed and saved through `folder`, and never by `path`.
pub type LockedFolder { path: Path, folder: io.Folder, lock: io.Lock }

// This doesn't create a missing folder, or wait for another run.
pub fn refuse_if_in_use(path: Path) {
  names = io.list_names(path) catch io.Error { reason: :missing, .. } { [] }
  refuse_any_page(names)
}

// Creates the folder if it's missing, and waits for any other run that has locked it.
pub fn create_and_lock(path: Path) -> LockedFolder {
  loop {
    folder = io.Folder.open_or_create(path)
    lock = folder.lock()
    if is_at(folder, path) { return LockedFolder { path, folder, lock } }
  }
}

// If the folder has been removed or renamed, returns the one that has its path now.
pub fn LockedFolder.lock_again_if_replaced(take self) -> LockedFolder {
  if is_at(@folder, @path) { return self }
  path = copy @path

  // A run that waited with a lock in hand could be waiting for one that wants it.
  _ = take self
  create_and_lock(path)
}

pub fn LockedFolder.refuse_if_in_use(self) { refuse_any_page(@folder.list_names()) }

// The keys are at the back, so saving backward never leaves a puzzle without its key.
pub fn LockedFolder.save(self, made: Book) {
  claim before save_page(page, _) {
    page == made.page(page.number) and every entry in made.entries {
      if entry.page == page.number {
        any save_page(key, _) returned _ { key.number == entry.answer_page }
      }
    }
  }

  claim if succeeds {
    every number in 1..made.page_count() + 1 {
      any save_page(saved, _) returned _ { saved.number == number }
    }
  }

  for number in reverse 1..made.page_count() + 1 {
    invariant every later in number..made.page_count() + 1 {
      any save_page(saved, _) returned _ { saved.number == later }
    }

    save_page(made.page(number), @folder)
  }
}

fn save_page(page: Page, folder: io.Folder) {
  folder.save_new("{page_prefix}{page.number.zero_pad(3)}.svg", book_picture.draw(page))
}

fn refuse_any_page(names: [Text]) {
  claim fails == any name in names { name.starts_with("page-") }

  if names.first_where(name => name.starts_with(page_prefix)) is some(page_name) {
    fail FolderInUse { page_name }
  }
}

fn is_at(folder: io.Folder, path: Path) -> Bool {
  folder.stat() is some(opened) and io.stat(path) is some(named) and opened.is_same_file(named)
}
