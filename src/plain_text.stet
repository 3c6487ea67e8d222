// Cleans up text that a person typed, such as a cell or a title.
import unicode

// Puts text on one line, with single spaces between its words. Invisible text becomes empty.
pub fn tidy(text: Str) -> Text {
  unicode
    .split_where(text, c => c.is_space() or unicode.category(c) is :control)
    .filter(word => word.chars.any(c => not unicode.is_default_ignorable(c)))
    .join(" ")
}

pub fn shows_nothing(text: Str) -> Bool { text.is_empty() or tidy(text).is_empty() }

// Leaves out what can't be seen, such as a zero-width space, for comparing text and not for
// printing it. Tag characters stay, since they tell one flag from another.
pub fn visible(text: Str) -> Text {
  unicode
    .split_where(text, c => unicode.is_default_ignorable(c) and c is not '\u{e0020}'..='\u{e007f}')
    .join("")
}
