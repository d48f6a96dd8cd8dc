test "sizes can be written in the usual ways" {
  line = each(
    "Día 2 4032 x 3024",
    "Día 2, 4032×3024",
    "Día 2\t4032\t3024",
    "Día 2,4032,3024",
    "  Día 2 (4032X3024 px) ",
  )
  expect read_line(line) == Picture { id: 0, name: "Día 2", width: 4032, height: 3024 }
}

expect read_line("Max 800 600").name == "Max"
expect read_line("Beach") fails Mistake.no_size
expect read_line("IMG_2041 3024") fails Mistake.no_size
expect read_line("800 x 600") fails Mistake.no_name
expect read_line("Beach 0 x 600") fails Mistake.odd_size
expect read_line("Beach 99999999999999999999 x 600") fails Mistake.odd_size
expect read_line("Beach 4,032 x 3,024") fails Mistake.grouped_digits
expect read_line("Beach 4 032 x 3 024") fails Mistake.grouped_digits
expect read_line("Beach 1,200 x 800") fails Mistake.grouped_digits

test "problems are given by line, counting blank ones" {
  listing = read_listing("Pier 8 x 6\n\nPIER 6 x 8", Album())
  expect listing.problems == ["Line 3: there's already a picture with that name."]
}

test "whatever the name is, the size is read exactly" (name: Text, width: Pixels, height: Pixels) {
  picture = read_line("{name}.jpg {width} x {height}")
  expect (picture.width, picture.height) == (width, height)
}

test "every line that isn't blank is a picture or a problem" (text: Text) {
  listing = read_listing(text, Album())
  expect listing.pictures.size + listing.problems.size
    == text.lines().count(line => not unicode.trim(line).is_empty())
}

test "thousands that are set apart aren't taken for a tiny picture" {
  line = each("Beach 4 032 X 3 024", "Beach\t4 032\t3 024", "Beach;1 200;800", "Beach 4 032 x 800")
  expect read_line(line) fails Mistake.grouped_digits
}

test "a name isn't mistaken for part of the size" {
  expect read_line("Love you x 4032 x 3024").name == "Love you x"
  expect read_line("IMG_2041,800x600").name == "IMG_2041"
}

// What comes between the name and the width, and between the width and the height.
const styles: List<(Text, Text)> = [
  (" ", " x "), (" ", " X "), (" ", " * "), (" ", "×"), (" ", " "), (" (", " x "),
  (", ", " x "), (", ", ", "), (",", "x"), (",", ","), (";", ";"), ("\t", "\t"),
]

test "in any style, plain sizes are read exactly, whatever the name ends with" (
  width: Pixels,
  height: Pixels,
) {
  for name in ["Beach", "Day 2", "IMG_2041", "Love you x", "Zoom 2x", "Malcolm X", "Room 101"] {
    for (gap, separator) in styles {
      line = "{name}{gap}{width}{separator}{height}"
      picture = read_line(line) catch _ {
        // Only a line that has something like "80 600" or "2,800" in it may be refused.
        may_be_one_number = width < 100 and 100 <= height < 1000 and separator is " " | ","
        may_join_name = name is "Day 2" | "Room 101" and gap == "," and 100 <= width < 1000
        expect may_be_one_number or (may_join_name and separator != ",")
        continue
      }

      expect picture == Picture { id: 0, name, width, height }
    }
  }
}

test "in any style, sizes with their thousands set apart are never read as other sizes" (
  width: Pixels,
  height: Pixels,
) {
  for mark in [",", " ", ".", "'", "\u{a0}"] {
    for (gap, separator) in styles {
      (across, down) = (width.with_commas().replace(",", mark), height.with_commas())
      picture = read_line("Beach{gap}{across}{separator}{down.replace(",", mark)}") catch _ {
        continue
      }

      // "Beach 1 200 x 800" and "Beach 1,200,800" are just how "Beach 1" would be listed.
      may_be_name = gap == " " and (mark == " " or mark == separator)
      is_ambiguous = may_be_name and height < 1000 and width % 1000 >= 100
      expect picture.height == height
      expect picture.width == if is_ambiguous { width % 1000 } else { width }
    }
  }
}

test "a number after the size isn't taken for the height" {
  expect read_line("Beach 4032 {each("x", "X", "*", "×")} 3024 300") fails _
}

test "a spreadsheet's quotes around a name go, and any others stay" {
  (line, name) = each(
    (`"Beach, day",4032,3024`, "Beach, day"),
    (`"The ""big"" day",4032,3024`, `The "big" day`),
    (`"Cheese" 4032 x 3024`, `"Cheese"`),
    (`"Cheese" ,4032,3024`, `"Cheese"`),
    (`"Tom" and "Jerry",4032,3024`, `"Tom" and "Jerry"`),
    (`The ""big"" day,4032,3024`, `The ""big"" day`),
    (`",4032,3024`, `"`),
  )
  expect read_line(line) == Picture { id: 0, name, width: 4032, height: 3024 }
}

expect read_line(`"",4032,3024`) fails Mistake.no_name
expect read_line(`" ",4032,3024`) fails Mistake.no_name

// All that means something elsewhere on a line, and some that only shares a byte with it.
const name_parts: List<Text> = [
  "×",
  "x",
  "X",
  "*",
  `"`,
  ",",
  ";",
  "\t",
  " ",
  "\u{a0}",
  ":",
  "(",
  ")",
  "px",
  "7",
  "800",
  "ח",
  "é",
]

fn name_of(parts: [u8]) -> Text {
  parts.map(part => name_parts[part % name_parts.size]).join("")
}

test "in any style, a name is kept as it's written" (parts: List<u8>, other: Text) {
  for name in ["A{name_of(parts)}.jpg", `"` + "{name_of(parts)}ח", "A{other}.jpg"] {
    for (gap, separator) in styles {
      expect read_line("{name}{gap}4032{separator}3024")
        == Picture { id: 0, name, width: 4032, height: 3024 }
    }
  }
}

test "any name that a spreadsheet has put in quotes is read back" (parts: List<u8>) {
  name = name_of(parts)
  if unicode.trim(name).is_empty() { return }
  for separator in [",", ";", "\t"] {
    line = [`"` + name.replace(`"`, `""`) + `"`, "4032", "3024"].join(separator)
    expect read_line(line) == Picture { id: 0, name, width: 4032, height: 3024 }
  }
}

test "a photo file's line reads back, whatever it's called" (
  parts: List<u8>,
  width: Pixels,
  height: Pixels,
) {
  name = name_of(parts)
  if unicode.trim(name).is_empty() { return }
  expect read_line(line_for(name, width, height)) == Picture { id: 0, name, width, height }
}

expect read_line(`"Bay, 2",200,800`).name == "Bay, 2"
expect read_line("Bay, 2,200,800") fails Mistake.grouped_digits
