// Measures text as Helvetica sets it. Arial and Liberation Sans have the same widths.
//
// Every length in this program is in hundredths of a point.
import unicode

pub const family = "Helvetica, Arial, Liberation Sans, sans-serif"

pub table Style | size: Int | is_bold: Bool {
  title         | 1500      | true
  heading       | 900       | true
  strong        | 750       | true
  plain         | 750       | false
  small         | 650       | false
}

// The widths of the characters from the space to the tilde, in thousandths of the font's size.
const regular_widths: [Int; 95] = [
  278, 278, 355, 556, 556, 889, 667, 191, 333, 333, 389, 584, 278, 333, 278, 278,
  556, 556, 556, 556, 556, 556, 556, 556, 556, 556, 278, 278, 584, 584, 584, 556,
  1015, 667, 667, 722, 722, 667, 611, 778, 722, 278, 500, 667, 556, 833, 722, 778,
  667, 778, 722, 667, 611, 722, 667, 944, 667, 667, 611, 278, 278, 278, 469, 556,
  333, 556, 556, 500, 556, 556, 278, 556, 556, 222, 222, 500, 222, 833, 556, 556,
  556, 556, 333, 500, 278, 556, 500, 722, 500, 500, 500, 334, 260, 334, 584,
]

const bold_widths: [Int; 95] = [
  278, 333, 474, 556, 556, 889, 722, 238, 333, 333, 389, 584, 278, 333, 278, 278,
  556, 556, 556, 556, 556, 556, 556, 556, 556, 556, 333, 333, 584, 584, 584, 611,
  975, 722, 722, 722, 722, 667, 611, 778, 722, 278, 556, 722, 611, 833, 722, 778,
  667, 778, 722, 667, 611, 722, 667, 944, 667, 667, 611, 333, 278, 333, 584, 556,
  333, 556, 611, 556, 611, 556, 333, 611, 611, 278, 278, 556, 278, 889, 611, 611,
  611, 611, 389, 556, 333, 611, 556, 778, 556, 556, 500, 389, 280, 389, 584,
]

pub fn Style.width(self, text: Str) -> Size {
  var thousandths = 0
  for symbol in unicode.graphemes(text) { thousandths += symbol_width(symbol, @is_bold) }
  (thousandths * @size).ceil_div(1000)
}

// Returns the text if it fits, and otherwise as much of it as fits before an ellipsis.
pub fn Style.shortened(self, text: Str, room: Int) -> Text {
  claim if @width(text) <= room { result == text } else { result.ends_with("…") }

  if @width(text) <= room { return text }

  var kept = "", used = @width("…")
  for symbol in unicode.graphemes(text) {
    used += @width(symbol)
    if used > room { break }
    kept.add(symbol)
  }

  "{kept.trim_end()}…"
}

// A symbol is what a reader sees as one character, such as a letter with its accents.
fn symbol_width(symbol: Str, is_bold: Bool) -> Int {
  if symbol.size == 1 { return char_width(Char(symbol[0]), is_bold) }

  columns = unicode.display_width(symbol)
  if columns == 0 { return 0 }
  base = unicode.nfd(symbol).chars.first() else panic("a symbol isn't empty")
  if columns == 1 { return char_width(base, is_bold) }

  // East Asian letters are square, and emoji are a little wider.
  columns * if unicode.is_letter(base) { 500 } else { 625 }
}

// Beyond ASCII and common punctuation, these are estimates.
fn char_width(c: Char, is_bold: Bool) -> Int {
  match c {
    ' '..='~' => if is_bold { bold_widths[Int(c) - 32] } else { regular_widths[Int(c) - 32] }
    '‘' | '’' | '·' | 'ł' | 'ı' => 278
    '“' | '”' | '«' | '»' | '–' | '−' | '€' | '£' => 556
    'æ' | 'œ' | 'Æ' | 'Œ' => 950
    _ if unicode.is_upper(c) => 750
    _ if unicode.is_letter(c) or unicode.is_digit(c) => if is_bold { 630 } else { 590 }
    else => 1000
  }
}
