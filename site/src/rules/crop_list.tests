// No two of its figures are the same, so none can stand in another's column.
const row = Entry {
  page: 12,
  label: "12C",
  name: "Pier",
  original: Rect { x: 0, y: 0, width: 4000, height: 3000 },
  crop: Rect { x: 7, y: 9, width: 2000, height: 1000 },
  frame: Rect { x: 14_004_000, y: 20_256_000, width: 100_000_000, height: 50_000_000 },
  dpi: 508,
  flags: [:repeated],
  page_size: PageSize { width: 203.2, height: 254 },
  bleed: 3_000_000,
  side: :left,
}

test "each figure is in its own column" {
  expect to_csv([row]).lines()[1]
    == "12,12C,Pier,4000,3000,7,9,2000,1000,14.00,20.26,100.00,50.00,508,Repeat,203.20,254.00,3.00,Left"
}

test "a name with commas and quotes stays in its column" {
  expect to_csv([Entry { ..row, name: `Gran, "Bo" and me` }]).lines()[1]
    == `12,12C,"Gran, ""Bo"" and me",4000,3000,7,9,2000,1000,14.00,20.26,100.00,50.00,508,Repeat,203.20,254.00,3.00,Left`
}

test "a name can't run as a formula in the printer's spreadsheet" {
  expect to_csv([Entry { ..row, name: "=1+1" }]).lines()[1].starts_with(`12,12C,"'=1+1",`)
}

test "a position in the bleed is a plain negative number, and one that rounds to nothing has no sign" {
  frame = Rect { ..row.frame, x: -3_000_000, y: -4000 }
  expect to_csv([Entry { ..row, frame }]).lines()[1]
    == "12,12C,Pier,4000,3000,7,9,2000,1000,-3.00,0.00,100.00,50.00,508,Repeat,203.20,254.00,3.00,Left"
}

test "whatever a picture is called, its row has a cell for each heading" (name: Text) {
  file = to_csv([Entry { ..row, name, frame: Rect { ..row.frame, x: -3_000_000 } }])
  cells = csv.rows(file, ',')[1]
  expect cells.size == 19 and cells[9] == "-3.00" and cells[18] == "Left"
}
