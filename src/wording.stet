// The names and reasons that a recorder types. Keyboards differ, so this says when such a text is
// blank, and when two names are the same.
import unicode

pub type Name = Text where is_name(it), "must have 1 to 100 characters, and not be blank"

// Why a trip is settled or withdrawn.
pub type Reason = Text where is_reason(it), "must have 1 to 500 characters, and not be blank"

fn is_name(text: Str) -> Bool { text.char_count() <= 100 and not is_blank(text) }
fn is_reason(text: Str) -> Bool { text.char_count() <= 500 and not is_blank(text) }

// It has only white space and invisible characters, if any.
fn is_blank(text: Str) -> Bool { key_of(text).is_empty() }

// Two names count as one if they have the same key.
pub fn key_of(name: Str) -> Text {
  // These go first, since one could stand between a letter and its macron.
  var visible = ""
  for c in name.chars {
    if not is_invisible(c) { visible.push_char(c) }
  }

  var key = ""
  for c in unicode.name_key(visible).chars {
    key.push_char(if is_glottal_stop(c) { '\'' } else { c })
  }

  unicode.words(key).join(" ")
}

fn is_invisible(c: Char) -> Bool {
  c is '\u{ad}' | '\u{200b}'..='\u{200d}' | '\u{2060}' | '\u{feff}'
}

fn is_glottal_stop(c: Char) -> Bool {
  c is '\'' | '`' | '\u{2bb}' | '\u{2bc}' | '\u{2018}' | '\u{2019}'
}
