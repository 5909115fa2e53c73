// Tells whether two names that people typed are the same name.
import unicode

// Two names have the same key if they only differ in case, in the kind or amount of space around
// their words, in invisible characters, or in how an accent was typed. Accents themselves count.
pub fn key_of(name: Str) -> Text {
  var visible = ""
  for char in name.chars {
    if not unicode.is_default_ignorable(char) { visible.push_char(char) }
  }

  unicode.name_key(unicode.words(visible).join(" "))
}
