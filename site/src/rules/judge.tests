fn photo(width: u16, height: u16, is_favorite: Bool = false) -> Piece {
  :picture(Picture { id: 1, name: "Photo", width, height, is_favorite })
}

fn cell(width_mm: u8, height_mm: u8) -> Rect {
  Rect { x: 0, y: 0, width: Int(width_mm) * millimeter, height: Int(height_mm) * millimeter }
}

test "a favorite deserves more of the page" {
  shares = fair_shares([photo(3000, 2000), photo(3000, 2000, is_favorite: true)], Setup {})
  expect shares.map(share => share.to_fixed(2)) == ["0.28", "0.72"]
}

test "a perfect cell costs nothing, and cropping, coarseness and slivers each cost something" {
  piece = photo(1500, 1000)
  expect misfit(piece, cell(90, 60), Setup {}) == 0.0
  expect 0.0 < misfit(piece, cell(80, 60), Setup {}) < misfit(piece, cell(60, 60), Setup {})
  expect misfit(piece, cell(180, 120), Setup {}) > 0.1
  expect misfit(piece, cell(9, 6), Setup {}) >= unacceptable
}

test "a favorite leads by its printed area, and not by its cell" {
  whole = Rect { x: 0, y: 0, width: 4000, height: 1000 }
  panorama = Picture { id: 2, name: "Bay", width: 4000, height: 1000, is_favorite: true }
  cells = [cell(100, 100), cell(60, 60)]
  expect favorites_lead([:picture(panorama), photo(900, 900)], cells)
  expect not favorites_lead([:picture(Picture { ..panorama, mark: whole }), photo(900, 900)], cells)
}
