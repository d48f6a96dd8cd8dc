// How a picture's name is shown, where there isn't room for one of any length.
import unicode

const most_characters = 60
const first_characters = 29
const last_characters = 30

// A long name loses its middle, since names from a phone often differ only at the end. A character
// is what a person sees as one, such as an emoji or a letter with its accents.
pub fn shown_name(name: Str) -> Text {
  claim if unicode.grapheme_count(name) <= 60 { result == name }

  count = unicode.grapheme_count(name)
  if count <= most_characters { return name }
  end = name[unicode.first_graphemes(name, count - last_characters).size..]
  "{unicode.first_graphemes(name, first_characters)}…{end}"
}

pub proof fn names_stay_apart(name: Str, other: Str) {
  claim if max(unicode.grapheme_count(name), unicode.grapheme_count(other)) <= 60
      and name != other {
    shown_name(name) != shown_name(other)
  }
}
