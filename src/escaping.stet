// Makes odd characters safe to put in a saved file.

// Treats control characters as the screen does, for text that goes to a file.
pub fn as_on_screen(text: Str) -> Text {
  var shown = ""
  for char in text.chars {
    match char {
      '\t' => shown.push(' ')
      // These set the direction of text.
      '\u{61c}' | '\u{200e}' | '\u{200f}' | '\u{202a}'..='\u{202e}' | '\u{2066}'..='\u{2069}' => {}
      else => shown.push_char(if char.is_unsafe_to_print() { '?' } else { char })
    }
  }

  shown
}
