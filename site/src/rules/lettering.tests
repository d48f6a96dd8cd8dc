import ./rect { millimeter }

fn letter(text: Str, width_mm: u8, height_mm: u8, style: CaptionStyle = :note) -> Lettering {
  cell = Rect { x: 0, y: 0, width: Int(width_mm) * millimeter, height: Int(height_mm) * millimeter }
  Wording(Caption { text, style }).letter(cell)
}

test "a caption with plenty of room is one line at the largest size" {
  text = "A day at the beach"
  expect letter(text, 200, 50, style: :title)
    == Lettering { text, lines: [text], points: 32, style: :title, fits: true }
}

test "it wraps before it shrinks" {
  narrow = letter("A day at the beach", 35, 50)

  // The first four words are 5.82 ems, and the line has room for 5.86.
  expect narrow.lines == ["A day at the", "beach"] and narrow.points == 15
  shallow = letter("A day at the beach", 35, 10)
  expect shallow.lines == ["A day at the beach"] and shallow.points == 9
}

expect not letter("A day at the beach", 20, 8).fits

test "text without spaces breaks between its letters" {
  lettering = letter("海".repeat(20), 40, 100)
  expect lettering.fits and lettering.lines == List.filled(4, "海".repeat(5))
}

test "no letter is lost or added" (text: Text, width_mm: u8, height_mm: u8) {
  expect letter(text, width_mm, height_mm).lines.join("").replace(" ", "")
    == text.words().list().join("")
}

test "a line never ends partway through an emoji, or between a letter and its accent" {
  sign = each("👨‍👩‍👧‍👦", "🇳🇿", "ที่", "e\u{301}")
  for width_mm in u8(20)..120 {
    for line in letter(sign.repeat(12), width_mm, 200).lines { expect line.replace(sign, "") == "" }
  }
}

// Each is one letter of some writing that has spaces.
const letters: List<Text> = ["i", "W", "ß", "e\u{301}", "7", "'", "ж", "ש", "ب", "कि", "한", "Ａ"]

// A line may break at each of these.
const joints: List<Text> = [" ", "-", "\u{2010}", "\u{3000}", "\u{2003}", "海"]

type Phrase = List<(u8, u8, u8)> where it.size <= 8

fn without_joints(take text: Text) -> List<Text> {
  for joint in joints { text = text.replace(joint, " ") }
  text.words().list().map(word => "{word}")
}

test "a word is only split in a caption that's flagged, and only if it's too wide for any line" (
  phrase: Phrase,
  style: CaptionStyle,
) {
  var text = ""
  for (sign, length, joint) in phrase {
    text.add(letters[sign % letters.size].repeat(1 + length % 40) + joints[joint % joints.size])
  }

  for width_mm in u8(10)..250 by 15 {
    for height_mm in [u8(15), 60, 250] {
      lettering = letter(text, width_mm, height_mm, style: style)
      is_whole = lettering.lines.flat_map(line => without_joints(line)) == without_joints(text)
      if lettering.fits { expect is_whole }

      // Each word is tried with the widest joint after it.
      has_room = without_joints(text)
        .all(word => { letter("{word}\u{3000}", width_mm, 250, style: style).fits })

      if has_room { expect is_whole }
    }
  }
}

test "writing that has no spaces breaks between its characters, with no flag" {
  text = each(
    "我们在海边，",
    "なつのうみ。",
    "ラーメン",
    "ที่ทะเล",
    "ທະເລ",
    "សមុទ្រ",
    "ပင်လယ်",
    "རྒྱ་མཚོ",
    "🎂❤️🇳🇿",
  )
  lettering = letter(text.repeat(10), 40, 250)
  expect lettering.fits and lettering.lines.size > 1 and lettering.lines.join("") == text.repeat(10)
}

test "a line breaks after a hyphen, and the type shrinks before a word would be split" {
  // GRANDMOTHER'S is 9.67 ems, and 86 mm are 9.75 ems at 25 points.
  title = letter("AT OUR GREAT-GRANDMOTHER'S", 90, 100, style: :title)
  expect title.lines == ["AT OUR GREAT-", "GRANDMOTHER'S"] and title.points == 25 and title.fits
}

// Each cell has room for all but the last character or two.
expect letter("It was -5", 25, 100).lines == ["It was", "-5"]
expect letter("去海边！", 25, 100).lines == ["去海", "边！"]
expect letter("在Paris", 21, 100).lines == ["在", "Paris"]
