// Reads a list of pictures that someone has typed or pasted, such as "Beach day 4032 x 3024".
import unicode
import ./album { Album }
import ./picture { Picture, Pixels }

const digits = "0123456789"
const between_sizes = " \txX*,;"
const after_name = " \t,;:("

// A list is only added if it has no problems.
pub data Listing { pictures: List<Picture> = [], problems: List<Text> = [] }

table Mistake    | advice: Str {
  no_size        | "end it with a width and a height, such as 4032 x 3024."
  odd_size       | "each side has to be from 1 to 100,000 pixels."
  grouped_digits | "write each side as plain digits, such as 4032 x 3024."
  no_name        | "begin it with a name."
  name_is_taken  | "there's already a picture with that name."
}

pub fn read_listing(text: Str, album: Album) -> Listing {
  var listing = Listing {}
  var names = Set.of(album.pictures.map(picture => unicode.name_key(picture.name)))
  for index, line in text.lines() {
    if unicode.trim(line).is_empty() { continue }
    picture = read_new_picture(line, edit names) catch mistake {
      listing.problems.push("Line {index + 1}: {mistake.advice}")
      continue
    }

    listing.pictures.push(picture)
  }

  listing
}

fn read_new_picture(line: Str, edit names: Set<Text>) -> Picture {
  picture = read_line(line)
  key = unicode.name_key(picture.name)
  if names.has(key) { fail Mistake.name_is_taken }
  names.add(key)
  picture
}

// The line is read from its end, since a name may have digits in it.
fn read_line(line: Str) -> Picture {
  var rest = unicode.trim(line).replace("×", "x")
  for ending in [")", "px", "pixels", " "] {
    if rest.ends_with(ending) { rest.truncate(rest.size - ending.size) }
  }

  height = cut_end(edit rest, digits)
  separator = cut_end(edit rest, between_sizes)
  width = cut_end(edit rest, digits)
  gap = cut_end(edit rest, after_name)
  if width.is_empty() or height.is_empty() { fail Mistake.no_size }
  name = unicode.trim(rest)
  if name.is_empty() { fail Mistake.no_name }
  if gap.is_empty() { fail Mistake.no_size }

  // Without these, "4,032 x 3,024" would be a picture of 3 by 24.
  is_height_split = separator is "," | " " and width.size < 3 and height.size == 3
  is_width_split = width.size == 3 and ends_with_thousands(name, gap, separator)
  is_padded = [width, height].any(side => side.size == 3 and side.starts_with("0"))
  if is_height_split or is_width_split or is_padded { fail Mistake.grouped_digits }
  if ends_with_width(name) { fail Mistake.no_size }
  Picture { id: 0, name, width: pixels(width), height: pixels(height) }
}

// Whether the number that a name ends with belongs to the width, as in "Beach 1,200 x 800" or
// "Beach; 1 200; 800". In "Day 1 200 x 800" and "Day 1,200,800", it's taken as part of the name.
fn ends_with_thousands(take name: Text, gap: Str, separator: Str) -> Bool {
  number = cut_end(edit name, digits)
  if number.is_empty() or number.size > 3 or gap is not "," | " " { return false }
  is_set_apart = not cut_end(edit name, after_name).replace(" ", "").is_empty()
  is_set_apart or (gap == "," and separator != ",")
}

// The name is left with the real width if another number follows the size, as in "4032 x 3024 300".
fn ends_with_width(take name: Text) -> Bool {
  sign = cut_end(edit name, between_sizes)
  sign is " x" | " X" | " *" and not cut_end(edit name, digits).is_empty()
}

fn pixels(number: Str) -> Pixels {
  count = number.to_int() else fail Mistake.odd_size
  Pixels.of(count) else fail Mistake.odd_size
}

// Removes the run of these characters that the text ends with, and returns it.
fn cut_end(edit text: Text, characters: Str) -> Text {
  var start = text.size
  while start > 0 and characters.bytes.has(text[start - 1]) { start -= 1 }
  ending: Text = text[start..]
  text.truncate(start)
  ending
}
