// How this command marks its pages, and knows them again. A page is its own if it begins with the
// signature, and its file's name goes with the page number in its footer.
import file_details
import io

// Every page begins with this.
pub const signature = `<svg xmlns="http://www.w3.org/2000/svg" class="schedule-bars"`

// The class of the footer's text that holds `number_text`.
pub const number_class = "number"

pub fn number_text(index: Size, count: Size) -> Text { "Page {index + 1} of {count}" }

// Numbers are padded so that the names sort in the pages' order.
pub fn page_name(index: Size, count: Size) -> Text {
  "page-{(index + 1).zero_pad(max("{count}".size, 2))}.svg"
}

pub fn is_page_name(name: Str) -> Bool {
  name.strip_prefix("page-")?.strip_suffix(".svg") is some(number) and number.to_u64() is not none
}

pub fn is_our_page(file: Path, name: Str) -> Bool {
  // A file only passes if it was read, and is an SVG picture that names this command as its maker.
  // The tag is spelled out so that a change to `signature` can't loosen this.
  claim if succeeds and result {
    any io.read(from, _) returned contents {
      from == file
        and contents.starts_with(`<svg xmlns="http://www.w3.org/2000/svg" class="schedule-bars"`)
    }
  }

  // A link to one of our pages reads like one, but somebody else made it.
  if file_details.metadata(file, follow: false)?.kind != :file { return false }

  // So does a copy, under any name but the one that goes with its page number.
  page = io.read(file)
  page.starts_with(signature)
    and read_footer(page) is some((index, count))
    and page_name(index, count) == name
}

// Reads a saved page's footer, and returns the page's index and how many pages its run had.
fn read_footer(page: [u8]) -> (Size, Size)? {
  element = try page.cut_bytes("<text class=\"{number_class}\"").1
  text = (try element.cut('>').1).cut('<').0
  ["Page", number, "of", count] = (try text.utf8()).words().list() else return none
  index = try (try number.to_int()).checked_sub(1)
  (try Size.of(index), try Size.of(try count.to_int()))
}

test "pages are named in order" {
  expect page_name(0, 9) == "page-01.svg"
  expect page_name(8, 100) == "page-009.svg"
  expect is_page_name("page-009.svg")
  expect not is_page_name(each("page-.svg", "page-1 copy.svg", "page-01.svg.bak", "my-page-01.svg"))
}
