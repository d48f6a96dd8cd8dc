const area = Rect { x: 10, y: 20, width: 310, height: 210 }

// A column of two on the left, and one large cell on the right.
const nested: List<Cut> = [
  Cut { axis: :side_by_side, share: 4000, inner_cuts: 1 },
  Cut { axis: :stacked, share: 2500 },
]

expect cells([], area, 10) == [area]

test "cuts nest, and leave a gap between cells" {
  expect cells(nested, area, 10) == [
    Rect { x: 10, y: 20, width: 120, height: 50 },
    Rect { x: 10, y: 80, width: 120, height: 150 },
    Rect { x: 140, y: 20, width: 180, height: 210 },
  ]
}

test "each cut has a seam in its gap" {
  expect seams(nested, area, 10) == [
    Seam { axis: :side_by_side, strip: Rect { x: 130, y: 20, width: 10, height: 210 }, room: 300 },
    Seam { axis: :stacked, strip: Rect { x: 10, y: 70, width: 120, height: 10 }, room: 200 },
  ]
}

test "the cells and the seams cover the whole area" (cuts: List<Cut>, gap: u8) {
  in_cells = cells(cuts, area, gap).sum(cell => cell.width * cell.height)
  in_seams = seams(cuts, area, gap).sum(seam => seam.strip.width * seam.strip.height)
  expect in_cells + in_seams == 310 * 210
}
