// Breaks a caption into lines, at the largest size that fits its cell. The widths of letters are
// generous estimates, so that a page breaks the same way whatever serif font the device has.
import unicode
import ./layout { Caption, CaptionStyle }
import ./rect { Rect, in_mm }

pub const mm_per_point = 25.4 / 72.0
pub const line_spacing = 1.35

const padding_mm = 2.0
const space_width = 0.28

// A word that's wider than this may break between letters, as text without spaces has to.
const longest_word = 12.0

table sizes_in_points(style: CaptionStyle) -> (Int, Int) {
  :title => (14, 32)
  :note  => (8, 15)
}

// Widths are in ems.
table width_of(letter: Char) -> F64 {
  'i' or 'j' or 'l' or '.' or ',' or '\'' or ':' or ';' or '!' => 0.33
  'f' or 'r' or 't' or 'I'               => 0.43
  'm' or 'w' or 'M' or 'W' or '@' or '%' => 0.98
  'A'..='Z'                              => 0.76
  '0'..='9'                              => 0.62
  ' '..='~'                              => 0.56
  '\u{80}'..='\u{7ff}'                   => 0.72
  else                                   => 1.25
}

// A font that can't join the parts of a letter or an emoji draws them side by side.
fn width_of_parts(letter: Str) -> F64 {
  var width = 0.0
  for part in letter.chars { width += width_of(part) }
  width
}

// `lead` is the space before the word, unless it starts a line.
type Word { text: Text, width: F64, lead: F64 }

// A caption that has been measured once, to be tried in many cells.
pub type Wording { words: List<Word>, style: CaptionStyle }

pub data Lettering { lines: List<Text>, points: Int, style: CaptionStyle, fits: Bool }

pub fn Wording.new(caption: Caption) -> Wording {
  var words = List<Word>()
  for word in caption.text.words() {
    var letters = List<Word>()
    for letter in unicode.graphemes(word) {
      lead = if letters.is_empty() { space_width } else { 0.0 }
      letters.push(Word { text: letter, width: width_of_parts(letter), lead })
    }

    width = letters.sum(letter => letter.width)
    if width > longest_word {
      words.append(letters)
    } else {
      words.push(Word { text: word, width, lead: space_width })
    }
  }

  Wording { words, style: caption.style }
}

// The square millimeters that the words cover at their full size.
pub fn Wording.area(self) -> F64 {
  em = F64(sizes_in_points(@style).1) * mm_per_point
  @words.sum(word => word.width + word.lead) * line_spacing * em * em
}

// How far the words shrink in a cell, where 0 is not at all. It's none if they can't fit.
pub fn Wording.shrinkage(self, cell: Rect) -> F64? {
  points = try @largest_fit(cell)
  1.0 - F64(points) / F64(sizes_in_points(@style).1)
}

// How many times too small a cell is for the words, at their smallest size.
pub fn Wording.overflow(self, cell: Rect) -> F64 {
  points = sizes_in_points(@style).0
  em = F64(points) * mm_per_point
  widest = @words.map(word => word.width).max() else 0.0
  lines = F64(@line_starts(in_ems(cell.width, points)).size)
  across = (widest * em + 2.0 * padding_mm) / max(in_mm(cell.width), 1.0)
  down = (lines * line_spacing * em + 2.0 * padding_mm) / max(in_mm(cell.height), 1.0)
  max(across, down)
}

pub fn Wording.letter(self, cell: Rect) -> Lettering {
  fitting = @largest_fit(cell)
  points = fitting else sizes_in_points(@style).0
  starts = @line_starts(in_ems(cell.width, points))
  var lines = List<Text>()
  for index, word in @words {
    if starts.has(index) {
      lines.push(word.text)
    } else {
      lines[lines.size - 1].add(if word.lead > 0.0 { " {word.text}" } else { word.text })
    }
  }

  Lettering { lines, points, style: @style, fits: fitting is not none }
}

fn in_ems(length: Int, points: Int) -> F64 {
  (in_mm(length) - 2.0 * padding_mm) / (F64(points) * mm_per_point)
}

fn Wording.largest_fit(self, cell: Rect) -> Int? {
  (smallest, largest) = sizes_in_points(@style)
  for points in reverse smallest..=largest {
    width = in_ems(cell.width, points)
    if @words.any(word => word.width > width) { continue }
    if F64(@line_starts(width).size) * line_spacing <= in_ems(cell.height, points) { return points }
  }

  none
}

// The index of the first word on each line.
fn Wording.line_starts(self, width: F64) -> List<Int> {
  var starts = List<Int>(), used = 0.0
  for index, word in @words {
    used += word.lead + word.width
    if index == 0 or used > width {
      starts.push(index)
      used = word.width
    }
  }

  starts
}
