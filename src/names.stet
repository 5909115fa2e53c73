// The names that people type, and which of them are the same name.
import unicode

pub type Name = Text where not it.is_blank(), "can't be blank"

const dot_above: Char = '\u{307}'

// Two names have the same key if they only differ in case, in the kind or amount of space around
// their words, in invisible characters, in how an accent was typed, in the dot on an i, or in
// whether an apostrophe is curly. Accents themselves count.
pub fn key_of(name: Str) -> Text {
  var visible = ""
  for char in name.chars {
    if not unicode.is_default_ignorable(char) { visible.push_char(char) }
  }

  key = unicode.name_key(unicode.words(visible).join(" "))
  with_plain_i(key).replace("‘", "'").replace("’", "'")
}

// Turkish pairs i with İ, and ı with I. In a key, İ has become an i with a dot above, and any
// accent below the letter comes between the two.
fn with_plain_i(key: Str) -> Text {
  var plain = "", is_on_i = false
  for char in unicode.nfd(key.replace("ı", "i")).chars {
    if unicode.category(char) != :nonspacing_mark { is_on_i = char == 'i' }
    if not (is_on_i and char == dot_above) { plain.push_char(char) }
  }

  plain
}

pub spec fn all_differ(names: [Name]) -> Bool {
  every j, name in names {
    every i in 0..j { key_of(names[i]) != key_of(name) }
  }
}
