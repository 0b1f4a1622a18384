// The words that a trader types: the names of ships, cargoes and ports, and customers and rates.
import unicode

// A name becomes part of a file's name, which Linux limits to 255 bytes.
const max_bytes = 200

// A name has one spelling, so that two traders who type it differently take the same lock.
pub type Name { spelling: Text }

pub Name is Shown {
  fn text(self) -> Text { @spelling }
}

pub Name is FromText {
  misfit = "must be a name of 1 to 200 bytes, with no slash and no leading dot"

  fn read(typed: Str) -> Name? {
    spelling = unicode.name_key(unicode.words(typed).join(" "))
    if not (1 <= spelling.size <= max_bytes) { return none }
    if spelling.starts_with(".") { return none }
    if spelling.chars.any(c => c == '/' or c.is_unsafe_to_print()) { return none }
    Name { spelling }
  }
}

// The name of a cargo that's offered or a ship that's added. One that only looked like another's
// would let it be promised twice. Any other command still takes whatever name is on file.
pub type VisibleName = Name
  where not it.text().chars.any(unicode.is_default_ignorable), "has an invisible character"

// A new customer or rate. Unlike a name, it's kept as typed. An offer that's already on file may
// have a blank one.
pub type VisibleText = Text
  where it.chars.any(c => not (c.is_space() or unicode.is_default_ignorable(c))), "can't be blank"
