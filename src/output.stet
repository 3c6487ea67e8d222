// Saves a chart's pages in a folder, in place of an earlier run's.
import io
import ./chart { Chart }
import ./own_pages { is_our_page, is_page_name, page_name }

// The failure for a file that's named like a page, but that this command didn't make.
pub data NotOurs { name: Text }

// The old pages all go before a new one is saved, so an interrupted run never leaves a mixture.
pub fn save(folder: Path, drawing: Chart) {
  // Only this command's own pages are removed, and no file is written over.
  claim before io.remove(removed, _) { is_our_page(removed, _) returned true }
  claim never uses files except [files.read, io.make_folders, io.lock, io.remove, io.save_new]

  io.make_folders(folder)

  // Runs take turns in a folder, so that two at once can't mix their pages. The lock is held until
  // this returns. Its path ends in "/." so that it can only name a folder. A plain "/" would too,
  // but makes an invalid path of a folder that the user spelled as "pages/.".
  _lock = io.lock("{folder}/.")

  // Everything is checked first, so that a refusal leaves the folder as it was.
  old_pages = io.list_names(folder).filter(name => is_page_name(name))
  for name in old_pages {
    if not is_our_page("{folder}/{name}", name) { fail NotOurs { name } }
  }

  // Other programs don't take the lock, and may have replaced a page since it was checked. So each
  // is checked again just before it's removed.
  for name in old_pages {
    page: Path = "{folder}/{name}"
    if not is_our_page(page, name) { fail NotOurs { name } }
    io.remove(page)
  }

  count = drawing.layout.pages.size
  for index in 0..count {
    io.save_new("{folder}/{page_name(index, count)}", drawing.draw(index))
  }
}
