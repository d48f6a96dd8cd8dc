// Reads a list of pictures that someone has typed or pasted, such as "Beach day 4032 x 3024".
import unicode
import ./album { Album }
import ./picture { Picture, Pixels }

const digits = "0123456789"
const between_sizes = " \txX×*,;"
const after_name = " \t,;:("

// What may follow a size. Each is taken off once, from the outside in, so "600 px)" loses its
// bracket, then its unit, and then the space that the unit leaves.
const endings: List<Text> = [")", "px", "pixels", " "]

// A list is only added if it has no problems.
pub data Listing { pictures: List<Picture> = [], problems: List<Text> = [] }

table Mistake    | advice: Str {
  no_size        | "end it with a width and a height, such as 4032 x 3024."
  odd_size       | "each side has to be from 1 to 100,000 pixels."
  grouped_digits | "write each side as plain digits, such as 4032 x 3024."
  no_name        | "begin it with a name."
  name_is_taken  | "there's already a picture with that name."
}

// A line's parts, in order, just as they're written. `lead` has the name, with any quotes round it.
type Parts { lead: Text, gap: Text, width: Text, separator: Text, height: Text }

pub fn read_listing(text: Str, album: Album) -> Listing {
  var listing = Listing {}
  var names = Set.of(album.pictures.map(picture => unicode.name_key(picture.name)))
  for index, line in text.lines() {
    if unicode.trim(line).is_empty() { continue }
    picture = read_new_picture(line, edit names) catch mistake {
      listing.problems.push("Line {index + 1}: {mistake.advice}")
      continue
    }

    listing.pictures.push(picture)
  }

  listing
}

fn read_new_picture(line: Str, edit names: Set<Text>) -> Picture {
  picture = read_line(line)
  key = unicode.name_key(picture.name)
  if names.has(key) { fail Mistake.name_is_taken }
  names.add(key)
  picture
}

// A line with several mistakes is refused for the first of these.
fn read_line(line: Str) -> Picture {
  parts = Parts(line)
  if parts.width.is_empty() or parts.height.is_empty() { fail Mistake.no_size }
  name: Text = parts.unquoted_name() else unicode.trim(parts.lead)
  if unicode.trim(name).is_empty() { fail Mistake.no_name }

  // Digits that run on from the name, as in "IMG_2041 3024", aren't a width.
  if parts.gap.is_empty() { fail Mistake.no_size }
  if parts.has_grouped_digits() { fail Mistake.grouped_digits }
  if parts.has_third_number() { fail Mistake.no_size }
  Picture { id: 0, name, width: pixels(parts.width), height: pixels(parts.height) }
}

// The line is cut apart from its end, since a name may have digits in it. A part may be empty.
fn Parts.new(line: Str) -> Parts {
  var rest: Text = unicode.trim(line)
  for ending in endings {
    if rest.ends_with(ending) { rest.truncate(rest.size - ending.size) }
  }

  height = cut_end(edit rest, digits)
  separator = cut_end(edit rest, between_sizes)
  width = cut_end(edit rest, digits)
  gap = cut_end(edit rest, after_name)
  Parts { lead: rest, gap, width, separator, height }
}

// The name that a spreadsheet has put in quotes, if that's what the lead is.
fn Parts.unquoted_name(self) -> Text? {
  if (try @gap.bytes.first()) is not ',' | ';' | '\t' { return none }
  inside = try (try @lead.strip_prefix(`"`)).strip_suffix(`"`)

  // A quote that isn't doubled would end the quoted part early, as in "Tom" and "Jerry".
  if inside.replace(`""`, "").has('"') { return none }
  inside.replace(`""`, `"`)
}

// This and has_third_number guess whether the size has been misread. They look at the lead and not
// at the name, since a closing quote shows that the digits before it aren't part of the size. So
// `"Bay, 2",200,800` is read, though `Bay, 2,200,800` is refused.
fn Parts.has_grouped_digits(self) -> Bool {
  // The end of "4,032 x 3,124" looks like a picture of 3 by 124.
  is_height_split = @separator is "," | " " and @width.size < 3 and @height.size == 3

  // Only a group of thousands begins with a zero, as in "4 032 x 800".
  is_padded = [@width[..], @height[..]].any(side => side.size == 3 and side.starts_with("0"))
  is_height_split or is_padded or @is_width_split()
}

// Whether the number that the lead ends with belongs to the width, as in "Beach 1,200 x 800" or
// "Beach; 1 200; 800". In "Day 1 200 x 800" and "Day 1,200,800", it's taken as part of the name.
fn Parts.is_width_split(self) -> Bool {
  if @width.size != 3 or @gap is not "," | " " { return false }
  var rest: Text = unicode.trim(@lead)
  thousands = cut_end(edit rest, digits)
  if thousands.is_empty() or thousands.size > 3 { return false }
  is_set_apart = not cut_end(edit rest, after_name).replace(" ", "").is_empty()
  is_set_apart or (@gap == "," and @separator != ",")
}

// The lead is left with the real width if another number follows the size, as in "4032 x 3024 300".
fn Parts.has_third_number(self) -> Bool {
  var rest: Text = unicode.trim(@lead)
  sign = cut_end(edit rest, between_sizes)
  sign is " x" | " X" | " ×" | " *" and not cut_end(edit rest, digits).is_empty()
}

// A line that lists a picture under just this name. It has quotes only if it needs them.
pub fn line_for(name: Str, width: Int, height: Int) -> Text {
  plain = "{name} {width} x {height}"
  read_back = some(read_line(plain).name) catch _ { none }
  if read_back == name {
    plain
  } else {
    `"` + name.replace(`"`, `""`) + `", ` + "{width} x {height}"
  }
}

fn pixels(number: Str) -> Pixels {
  count = number.to_int() else fail Mistake.odd_size
  Pixels.of(count) else fail Mistake.odd_size
}

// Removes the run of these characters that the text ends with, and returns it.
fn cut_end(edit text: Text, characters: Str) -> Text {
  ending: Text = unicode.split_suffix_where(text, sign => characters.contains("{sign}")).1
  text.truncate(text.size - ending.size)
  ending
}
