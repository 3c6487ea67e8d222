// Saves a chart's pages in a folder, in place of an earlier run's.
import file_details
import io
import ./chart { Chart }

// The failure for a file that's named like a page, but that this command didn't make.
pub data NotOurs { name: Text }

// The old pages all go before a new one is saved, so an interrupted run never leaves a mixture.
pub fn save(folder: Path, drawing: Chart) {
  // Only this command's own pages are removed, and no file is written over.
  claim before io.remove(removed, _) { is_our_page(removed, _) returned true }
  claim never uses files except [files.read, io.make_folders, io.lock, io.remove, io.save_new]

  io.make_folders(folder)
  _lock = io.lock("{folder}/.")  // "{folder}/" is an invalid path if the folder's ends in /.

  // Everything is checked first, so that a refusal leaves the folder as it was.
  old_pages = io.list_names(folder).filter(name => is_page_name(name))
  for name in old_pages {
    if not is_our_page("{folder}/{name}", name) { fail NotOurs { name } }
  }

  for name in old_pages {
    page: Path = "{folder}/{name}"
    if not is_our_page(page, name) { fail NotOurs { name } }
    io.remove(page)
  }

  count = drawing.layout.pages.size
  for index in 0..count {
    io.save_new("{folder}/{page_name(index, count)}", drawing.draw(index))
  }
}

// Numbers are padded so that the names sort in the pages' order.
fn page_name(index: Size, count: Size) -> Text {
  "page-{(index + 1).zero_pad(max("{count}".size, 2))}.svg"
}

fn is_page_name(name: Str) -> Bool {
  name.strip_prefix("page-")?.strip_suffix(".svg") is some(number) and number.to_u64() is not none
}

fn is_our_page(file: Path, name: Str) -> Bool {
  // A file only passes if it was read, and is an SVG picture that names this command as its maker.
  // The tag is spelled out so that a change to `chart.signature` can't loosen this.
  claim if succeeds and result {
    any io.read(from, _) returned contents {
      from == file
        and contents.starts_with(`<svg xmlns="http://www.w3.org/2000/svg" class="schedule-bars"`)
    }
  }

  // A link to one of our pages reads like one, but somebody else made it.
  if file_details.metadata(file, follow: false)?.kind != :file { return false }

  // So does a copy, under any name but the one that goes with its page number.
  page = io.read(file)
  page.starts_with(chart.signature)
    and chart.read_footer(page) is some((index, count))
    and page_name(index, count) == name
}

test "pages are named in order" {
  expect page_name(0, 9) == "page-01.svg"
  expect page_name(8, 100) == "page-009.svg"
  expect is_page_name("page-009.svg")
  expect not is_page_name(each("page-.svg", "page-1 copy.svg", "page-01.svg.bak", "my-page-01.svg"))
}
