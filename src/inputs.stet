// Types that several routes read from their requests.
import json { Json }
import unicode
import server/http
import server/owned

pub type Name = Text
  where it.char_count() <= 100, "must have at most 100 characters",
    not it.chars.any(is_control),
    "can't have a control character, such as a line break or a change of direction",
    it.chars.any(is_visible), "must have something visible in it"

pub type Description = Text
  where it.char_count() <= 1_000, "must have at most 1000 characters",
    not it.contains("\u{0}"), "can't have a NUL character",  // Postgres can't store one.
    it.chars.any(is_visible), "must have something visible in it"

fn is_control(c: Char) -> Bool {
  // These end a line or a paragraph, or set the direction in which text is displayed.
  is_layout = c is '\u{2028}'..='\u{202e}' | '\u{2066}'..='\u{2069}'
  is_layout or unicode.category(c) is :control
}

fn is_ignorable(c: Char) -> Bool {
  unicode.is_default_ignorable(c) or (unicode.category(c) is :control and not c.is_space())
}

fn is_visible(c: Char) -> Bool {
  // These are the empty Braille cell, and the marks that lay out annotations and hieroglyphs.
  is_blank = c is '\u{2800}' | '\u{fff9}'..='\u{fffb}' | '\u{13430}'..='\u{1343f}'
  not (c.is_space() or is_ignorable(c) or is_blank)
}

const minus_sign: Char = '\u{2212}'

// Returns a name without what a reader would overlook, much of which comes from pasting it.
fn as_read(name: Str) -> Text {
  var seen = ""
  for c in unicode.nfkc(name).chars {
    if is_ignorable(c) { continue }
    seen.push_char(
      if unicode.category(c) is :dash_punctuation or c == minus_sign { '-' } else { c }
    )
  }

  unicode.name_key(unicode.words(seen).join(" "))
}

// This goes further than the tables' unique keys, which only ignore case and outer spaces.
pub fn is_taken(name: Str, names: [Text]) -> Bool {
  wanted = as_read(name)
  names.any(other => as_read(other) == wanted)
}

// A tag is written with or without its spaces and dashes.
fn as_tag(name: Str) -> Text { unicode.nfc(as_read(name).replace(" ", "").replace("-", "")) }

pub fn is_tag_taken(equipment: Str, others: [Text]) -> Bool {
  wanted = as_tag(equipment)
  others.any(other => as_tag(other) == wanted)
}

// A list's `after` and `limit`, from the query string.
pub type Paging = owned.Wanted<100>

// A write that has no fields takes this, since the library ignores a body that nothing reads.
pub data NoBody {}

data EmptyObject is Json {}

pub NoBody is http.Input {
  source = :body
  fn read(request: http.Request, _name: Str) -> NoBody {
    sent = request.any_sent()
    if not sent.body().is_empty() { _ = sent.json_strict<EmptyObject>() }
    NoBody {}
  }
}
