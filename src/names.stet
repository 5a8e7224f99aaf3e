// The names that staff type, and when two of them match.
import unicode

pub type Name = Text where it.size <= 200 and not it.is_blank()

fn is_invisible(letter: Char) -> Bool {
  letter is '\u{ad}' | '\u{200b}'..='\u{200d}' | '\u{2060}' | '\u{feff}'
}

// Two names match if this is the same for both.
pub fn plain_name(name: Str) -> Text {
  var visible = ""
  for letter in name.chars {
    if not is_invisible(letter) { visible.push_char(letter) }
  }

  unicode.name_key(unicode.words(visible).join(" "))
}
