// When two names that people have typed are the same name.
import unicode

// Names that read the same have the same key. So it leaves out case, spacing, characters that
// can't be seen, and whether the device curled an apostrophe.
pub fn key_of(name: Str) -> Text {
  var shown = ""
  for letter in name.chars {
    if unicode.is_default_ignorable(letter) { continue }
    shown.push_char(if letter is '‘' | '’' { '\'' } else { letter })
  }

  unicode.name_key(unicode.words(shown).join(" "))
}

pub fn is_same(one: Str, other: Str) -> Bool { key_of(one) == key_of(other) }
