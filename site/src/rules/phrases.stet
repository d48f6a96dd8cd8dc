// How figures and flags are put into words.
import ./album { Album }
import ./placement { Hindrance, Placement }
import ./rect { Rect, in_mm, inch, millimeter }
import ./setup { Dpi, PageSize, Setup }
import ./sheet { Flag, Slot }

pub fn percent(share: F64) -> Text {
  if 0.0 < share < 0.01 { "<1%" } else { "{(share * 100.0).to_fixed(0)}%" }
}

pub fn size_in_mm(area: Rect) -> Text {
  "{in_mm(area.width).to_fixed(1)} × {in_mm(area.height).to_fixed(1)} mm"
}

// Such as "203.2 × 254 mm".
pub fn page_size_in_mm(size: PageSize) -> Text { "{F64(size.width)} × {F64(size.height)} mm" }

pub fn paper_name(setup: Setup) -> Text {
  if setup.custom_size is some(size) { page_size_in_mm(size) } else { setup.paper.label }
}

// Such as "1, 2 and 5".
fn series(numbers: [Int]) -> Text {
  var words = numbers.map(number => "{number}")
  last = words.pop() else return ""
  if words.is_empty() { last } else { "{words.join(", ")} and {last}" }
}

pub fn explain_flag(flag: Flag, slot: Slot, album: Album) -> Text {
  :print(placed) = slot.artwork else return "This caption doesn't fit its space."
  match flag {
    :coarse => explain_coarse(placed, album.setup.dpi)
    :repeated => explain_repeat(album.pages_with(placed.picture.id))
    :cramped => "This picture has no room. Pick another arrangement."
    :cannot_fill(hindrance) =>
      "{flag.label()} the page: {explain_hindrance(hindrance, album.setup.is_bound)}"
  }
}

fn explain_coarse(placed: Placement, dpi: Dpi) -> Text {
  widest = placed.crop.width * inch / dpi / millimeter
  "Prints at {placed.dpi()} dpi, below your {dpi}. It's sharp up to {widest} mm wide."
}

table explain_hindrance(hindrance: Hindrance, is_bound: Bool) -> Str {
  :mark_leaves_blank | _     => "keeping all of its marked area would leave some of the page blank."
  :mark_is_unsafe    | false => "its marked area would be too near the edge, outside the safe area."
  :mark_is_unsafe    | true  => "its marked area would be too near the edge or the spine, outside the safe area."
}

fn explain_repeat(uses: [Int]) -> Text {
  var pages = List<Int>()
  for page in uses {
    if not pages.has(page) { pages.push(page) }
  }

  times = if uses.size == 2 { "twice" } else { "{uses.size} times" }
  "Used {times}, on {if pages.size == 1 { "page" } else { "pages" }} {series(pages)}."
}

expect [0.0, 0.002, 0.256].map(percent) == ["0%", "<1%", "26%"]
expect explain_repeat([2, 2]) == "Used twice, on page 2."
expect explain_repeat([1, 2, 2, 5]) == "Used 4 times, on pages 1, 2 and 5."
