// Types that several routes read from their requests.
import unicode
import server/owned

pub type Name = Text
  where it.char_count() <= 100 and not as_read(it).is_empty(), "must have 1 to 100 characters"

const minus_sign: Char = '\u{2212}'

// Returns a name without what a reader would overlook, much of which comes from pasting it.
fn as_read(name: Str) -> Text {
  var seen = ""
  for c in unicode.nfkc(name).chars {
    category = unicode.category(c)
    if unicode.is_default_ignorable(c) or (category is :control and not c.is_space()) { continue }
    seen.push_char(if category is :dash_punctuation or c == minus_sign { '-' } else { c })
  }

  unicode.name_key(unicode.words(seen).join(" "))
}

// This goes further than the tables' unique keys, which only ignore case and outer spaces.
pub fn is_taken(name: Str, names: [Text]) -> Bool {
  wanted = as_read(name)
  names.any(other => as_read(other) == wanted)
}

// A list's `after` and `limit`, from the query string.
pub type Paging = owned.Wanted<100>
