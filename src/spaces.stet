// Says what's ignored around a name. The log and the policy must agree, or names couldn't match.
import unicode

pub fn trim(text: Str) -> Str {
  // Nearly every cell is blank or has plain ASCII at both ends, and this saves decoding it.
  if text.is_empty() or (text[0] is '!'..='~' and text[text.size - 1] is '!'..='~') { return text }
  unicode.trim_where(text, char => is_space(char))
}

fn is_space(char: Char) -> Bool {
  match char {
    // Unicode doesn't call these spaces, but they come along unseen when a name is copied.
    '\u{200b}'..='\u{200f}' | '\u{202a}'..='\u{202e}' | '\u{2060}'..='\u{2069}' | '\u{feff}' => true
    else => char.is_space()
  }
}
