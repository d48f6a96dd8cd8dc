// Reads a list of pictures that someone has typed or pasted, such as "Beach day 4032 x 3024".
import unicode
import ./album { Album }
import ./picture { Picture, Pixels }

const digits = "0123456789"
const between_sizes = " \txX×*,;"
const after_name = " \t,;:("

// A list is only added if it has no problems.
pub data Listing { pictures: List<Picture> = [], problems: List<Text> = [] }

table Mistake    | advice: Str {
  no_size        | "end it with a width and a height, such as 4032 x 3024."
  odd_size       | "each side has to be from 1 to 100,000 pixels."
  grouped_digits | "write each side as plain digits, such as 4032 x 3024."
  no_name        | "begin it with a name."
  name_is_taken  | "there's already a picture with that name."
}

pub fn read_listing(text: Str, album: Album) -> Listing {
  var listing = Listing {}
  var names = Set.of(album.pictures.map(picture => unicode.name_key(picture.name)))
  for index, line in text.lines() {
    if unicode.trim(line).is_empty() { continue }
    picture = read_new_picture(line, edit names) catch mistake {
      listing.problems.push("Line {index + 1}: {mistake.advice}")
      continue
    }

    listing.pictures.push(picture)
  }

  listing
}

fn read_new_picture(line: Str, edit names: Set<Text>) -> Picture {
  picture = read_line(line)
  key = unicode.name_key(picture.name)
  if names.has(key) { fail Mistake.name_is_taken }
  names.add(key)
  picture
}

// The line is read from its end, since a name may have digits in it.
fn read_line(line: Str) -> Picture {
  var rest: Text = unicode.trim(line)
  for ending in [")", "px", "pixels", " "] {
    if rest.ends_with(ending) { rest.truncate(rest.size - ending.size) }
  }

  height = cut_end(edit rest, digits)
  separator = cut_end(edit rest, between_sizes)
  width = cut_end(edit rest, digits)
  gap = cut_end(edit rest, after_name)
  if width.is_empty() or height.is_empty() { fail Mistake.no_size }
  written = unicode.trim(rest)
  name: Text = unquoted(rest, gap) else written
  if unicode.trim(name).is_empty() { fail Mistake.no_name }
  if gap.is_empty() { fail Mistake.no_size }

  // Without these, "4,032 x 3,024" would be a picture of 3 by 24.
  is_height_split = separator is "," | " " and width.size < 3 and height.size == 3
  is_width_split = width.size == 3 and ends_with_thousands(written, gap, separator)
  is_padded = [width, height].any(side => side.size == 3 and side.starts_with("0"))
  if is_height_split or is_width_split or is_padded { fail Mistake.grouped_digits }
  if ends_with_width(written) { fail Mistake.no_size }
  Picture { id: 0, name, width: pixels(width), height: pixels(height) }
}

// The name that a spreadsheet has put in quotes, if that's what this is. `gap` is what comes next.
fn unquoted(written: Str, gap: Str) -> Text? {
  if (try gap.bytes.first()) is not ',' | ';' | '\t' { return none }
  inside = try (try written.strip_prefix(`"`)).strip_suffix(`"`)

  // A quote that isn't doubled would end the quoted part early, as in "Tom" and "Jerry".
  if inside.replace(`""`, "").has('"') { return none }
  inside.replace(`""`, `"`)
}

// A line that lists a picture under just this name. It has quotes only if it needs them.
pub fn line_for(name: Str, width: Int, height: Int) -> Text {
  plain = "{name} {width} x {height}"
  read_back = some(read_line(plain).name) catch _ { none }
  if read_back == name {
    plain
  } else {
    `"` + name.replace(`"`, `""`) + `", ` + "{width} x {height}"
  }
}

// Whether the number that a name ends with belongs to the width, as in "Beach 1,200 x 800" or
// "Beach; 1 200; 800". In "Day 1 200 x 800" and "Day 1,200,800", it's taken as part of the name.
fn ends_with_thousands(take name: Text, gap: Str, separator: Str) -> Bool {
  number = cut_end(edit name, digits)
  if number.is_empty() or number.size > 3 or gap is not "," | " " { return false }
  is_set_apart = not cut_end(edit name, after_name).replace(" ", "").is_empty()
  is_set_apart or (gap == "," and separator != ",")
}

// The name is left with the real width if another number follows the size, as in "4032 x 3024 300".
fn ends_with_width(take name: Text) -> Bool {
  sign = cut_end(edit name, between_sizes)
  sign is " x" | " X" | " ×" | " *" and not cut_end(edit name, digits).is_empty()
}

fn pixels(number: Str) -> Pixels {
  count = number.to_int() else fail Mistake.odd_size
  Pixels.of(count) else fail Mistake.odd_size
}

// Removes the run of these characters that the text ends with, and returns it.
fn cut_end(edit text: Text, characters: Str) -> Text {
  ending: Text = unicode.split_suffix_where(text, sign => characters.contains("{sign}")).1
  text.truncate(text.size - ending.size)
  ending
}
