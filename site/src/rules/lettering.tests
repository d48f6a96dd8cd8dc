import ./rect { millimeter }

fn letter(text: Str, width_mm: u8, height_mm: u8, style: CaptionStyle = :note) -> Lettering {
  cell = Rect { x: 0, y: 0, width: Int(width_mm) * millimeter, height: Int(height_mm) * millimeter }
  Wording(Caption { text, style }).letter(cell)
}

test "a caption with plenty of room is one line at full size" {
  expect letter("A day at the beach", 200, 50, style: :title)
    == Lettering { lines: ["A day at the beach"], points: 32, style: :title, fits: true }
}

test "it wraps before it shrinks" {
  narrow = letter("A day at the beach", 35, 50)

  // The first four words are 5.82 ems, and the line has room for 5.86.
  expect narrow.lines == ["A day at the", "beach"] and narrow.points == 15
  shallow = letter("A day at the beach", 35, 10)
  expect shallow.lines == ["A day at the beach"] and shallow.points == 9
}

expect not letter("A day at the beach", 20, 8).fits

test "text without spaces breaks between its letters" {
  lettering = letter("海".repeat(20), 40, 100)
  expect lettering.fits and lettering.lines == List.filled(4, "海".repeat(5))
}

test "no letter is lost or added" (text: Text, width_mm: u8, height_mm: u8) {
  expect letter(text, width_mm, height_mm).lines.join("").replace(" ", "")
    == text.words().list().join("")
}

test "a line never ends partway through an emoji, or between a letter and its accent" {
  sign = each("👨‍👩‍👧‍👦", "🇳🇿", "ที่", "e\u{301}")
  for width_mm in u8(20)..120 {
    for line in letter(sign.repeat(12), width_mm, 200).lines { expect line.replace(sign, "") == "" }
  }
}
