// The names of ships, cargoes and ports.
import unicode

// A name becomes part of a file's name, which Linux limits to 255 bytes.
const max_bytes = 200

// A name has one spelling, so that two traders who type it differently take the same lock.
pub type Name { spelling: Text }

pub Name is Shown {
  fn text(self) -> Text { @spelling }
}

pub Name is FromText {
  misfit = "must be a name of 1 to 200 bytes, with no slash and no leading dot"

  fn read(typed: Str) -> Name? {
    spelling = unicode.name_key(unicode.words(typed).join(" "))
    if not (1 <= spelling.size <= max_bytes) { return none }
    if spelling.starts_with(".") { return none }
    if spelling.chars.any(c => c == '/' or c.is_unsafe_to_print()) { return none }
    Name { spelling }
  }
}
