test "the margin is kept on all four sides of paper that isn't square" {
  expect Setup { paper: :a4_portrait, margin_mm: 14 }.printable()
    == Rect { x: 14_000_000, y: 14_000_000, width: 182_000_000, height: 269_000_000 }
}

test "the allowance is added on the left of an odd page, and on the right of an even one" {
  setup = Setup { paper: :a4_portrait, margin_mm: 14, is_bound: true, spine_mm: 10 }
  expect [1, 2, 3].map(number => setup.side(number)) == [Side.right, Side.left, Side.right]
  right = Rect { x: 24_000_000, y: 14_000_000, width: 172_000_000, height: 269_000_000 }
  expect setup.printable(number: 1) == right
  expect setup.printable(number: 2) == Rect { ..right, x: 14_000_000 }
}

// The claims take the paper's size from the table, so they can't tell if that's wrong.
test "each paper has the size that its label says" {
  expect Paper.all.map(paper => "{paper.label}: {paper.width_mm} by {paper.height_mm}") == [
    "Square, 21 × 21 cm: 210 by 210",
    "Square, 30 × 30 cm: 300 by 300",
    "A5 landscape: 210 by 148",
    "A4 landscape: 297 by 210",
    "A4 portrait: 210 by 297",
    "A3 landscape: 420 by 297",
  ]
}
