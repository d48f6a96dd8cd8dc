// Breaks a caption into lines, at the largest size that fits its cell. The widths of letters are
// generous estimates, so that a page breaks the same way whatever serif font the device has.
import unicode
import ./layout { Caption, CaptionStyle }
import ./rect { Rect, in_mm }

pub const mm_per_point = 25.4 / 72.0
pub const line_spacing = 1.35

const padding_mm = 2.0
const space_width = 0.28

table sizes_in_points(style: CaptionStyle) -> (Int, Int) {
  :title => (14, 32)
  :note  => (8, 15)
}

// Widths are in ems.
table width_of(letter: Char) -> F64 {
  'i' or 'j' or 'l' or '.' or ',' or '\'' or ':' or ';' or '!' => 0.33
  'f' or 'r' or 't' or 'I'               => 0.43
  'm' or 'w' or 'M' or 'W' or '@' or '%' => 0.98
  'A'..='Z'                              => 0.76
  '0'..='9'                              => 0.62
  ' '..='~'                              => 0.56
  '\u{80}'..='\u{7ff}'                   => 0.72
  else                                   => 1.25
}

// A font that can't join the parts of a letter or an emoji draws them side by side.
fn width_of_parts(letter: Str) -> F64 {
  var width = 0.0
  for part in letter.chars { width += width_of(part) }
  width
}

// What stays together on a line. `lead` is the space before it, unless it starts one.
type Word { text: Text, width: F64, lead: F64 }

// A caption that has been measured once, to be tried in many cells.
pub type Wording { text: Text, words: List<Word>, style: CaptionStyle }

// `text` is all the words, unbroken.
pub data Lettering { text: Text, lines: List<Text>, points: Int, style: CaptionStyle, fits: Bool }

pub fn Wording.new(caption: Caption) -> Wording {
  var words = List<Word>()
  for run in caption.text.words() {
    var word = Word { text: "", width: 0.0, lead: space_width }
    var previous: Char? = none
    for letter in unicode.graphemes(run) {
      sign = letter.chars.next() else panic("a letter isn't empty")

      // A hyphen that begins a word, as in -5, stays with it.
      if previous is some(before) and may_break(before, sign) and word.text != "-" {
        words.push(replace(edit word, Word { text: "", width: 0.0, lead: 0.0 }))
      }

      word.text.add(letter)
      word.width += width_of_parts(letter)
      previous = sign
    }

    words.push(word)
  }

  Wording { text: caption.text.words().list().join(" "), words, style: caption.style }
}

// Whether a line may end between two characters that have no plain space between them.
fn may_break(before: Char, after: Char) -> Bool {
  before is '-' | '\u{2010}'
    or is_other_space(before)
    or needs_no_spaces(after)
    or (needs_no_spaces(before) and unicode.is_word_char(after))
}

// These leave out the spaces that are meant not to break.
fn is_other_space(sign: Char) -> Bool {
  unicode.category(sign) == :space_separator and sign is not '\u{a0}' | '\u{2007}' | '\u{202f}'
}

fn needs_no_spaces(sign: Char) -> Bool {
  is_emoji = sign is '\u{2600}'..='\u{27bf}' | '\u{2b00}'..='\u{2bff}' | '\u{1f000}'..='\u{1faff}'
  is_emoji
    or unicode.script(sign) is :han | :hiragana | :katakana | :thai | :lao | :khmer | :myanmar
      | :tibetan
}

// The square millimeters that the words cover at their largest size.
pub fn Wording.area(self) -> F64 {
  em = F64(sizes_in_points(@style).1) * mm_per_point
  @words.sum(word => word.width + word.lead) * line_spacing * em * em
}

// How far the words shrink in a cell, where 0 is not at all. It's none if they can't fit.
pub fn Wording.shrinkage(self, cell: Rect) -> F64? {
  points = try @largest_fit(cell)
  1.0 - F64(points) / F64(sizes_in_points(@style).1)
}

// How many times too small a cell is for the words, at their smallest size.
pub fn Wording.overflow(self, cell: Rect) -> F64 {
  points = sizes_in_points(@style).0
  em = F64(points) * mm_per_point
  widest = @words.map(word => word.width).max() else 0.0
  lines = F64(@line_starts(in_ems(cell.width, points)).size)
  across = (widest * em + 2.0 * padding_mm) / max(in_mm(cell.width), 1.0)
  down = (lines * line_spacing * em + 2.0 * padding_mm) / max(in_mm(cell.height), 1.0)
  max(across, down)
}

pub fn Wording.letter(self, cell: Rect) -> Lettering {
  fitting = @largest_fit(cell)
  points = fitting else sizes_in_points(@style).0
  width = in_ems(cell.width, points)

  // A word is only too wide if no size fits.
  broken = Wording { ..self, words: @words.flat_map(word => word.within(width)) }
  starts = broken.line_starts(width)
  var lines = List<Text>()
  for index, word in broken.words {
    if starts.has(index) {
      lines.push(word.text)
    } else {
      lines[lines.size - 1].add(if word.lead > 0.0 { " {word.text}" } else { word.text })
    }
  }

  Lettering { text: @text, lines, points, style: @style, fits: fitting is not none }
}

// The word, or each of its letters if it's too wide.
fn Word.within(self, width: F64) -> List<Word> {
  if @width <= width { return [self] }
  var letters = List<Word>()
  for letter in unicode.graphemes(@text) {
    lead = if letters.is_empty() { @lead } else { 0.0 }
    letters.push(Word { text: letter, width: width_of_parts(letter), lead })
  }

  letters
}

fn in_ems(length: Int, points: Int) -> F64 {
  (in_mm(length) - 2.0 * padding_mm) / (F64(points) * mm_per_point)
}

fn Wording.largest_fit(self, cell: Rect) -> Int? {
  (smallest, largest) = sizes_in_points(@style)
  for points in reverse smallest..=largest {
    width = in_ems(cell.width, points)
    if @words.any(word => word.width > width) { continue }
    if F64(@line_starts(width).size) * line_spacing <= in_ems(cell.height, points) { return points }
  }

  none
}

// The index of the first word on each line.
fn Wording.line_starts(self, width: F64) -> List<Int> {
  var starts = List<Int>(), used = 0.0
  for index, word in @words {
    used += word.lead + word.width
    if index == 0 or used > width {
      starts.push(index)
      used = word.width
    }
  }

  starts
}
