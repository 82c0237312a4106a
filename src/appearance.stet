// How text looks to the analyst, who can't see every character that's in it.
import unicode

// Returns the text without its invisible characters, and with one plain space between words.
pub fn as_seen(text: Str) -> Text {
  var shown = ""
  for char in text.chars {
    if not is_invisible(char) { shown.push_char(char) }
  }

  unicode.words(shown).join(" ")
}

// Spaces don't count, since they show as a gap.
pub fn is_invisible(char: Char) -> Bool {
  not char.is_space() and (char.is_unsafe_to_print() or unicode.is_default_ignorable(char))
}

// Returns whether the text has anything that an editor may show as the end of a line.
pub fn has_line_break(text: Str) -> Bool {
  claim if text.bytes.has('\n') or text.bytes.has('\r') { result }

  text.chars.any(char => char is '\n'..='\r' | '\u{85}' | '\u{2028}' | '\u{2029}')
}
