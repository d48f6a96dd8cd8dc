import test_tabs { BrowserTab, css, open_tab, role }
import ../helpers {
  book_filled_by, book_of, csv_rows, download_csv, lake, open_saved, open_simple_album,
  open_tower_album, put,
}
import ../rules/album { Album, Page }
import ../rules/changes { changed }
import ../rules/layout { Item, Layout }
import ../rules/picture { Picture }
import ../rules/rect { Rect }

with test_tabs

// Page 1 has Bay above Scan. Bay is alone on page 2, and Gran on page 3, both out to the margins.
fn open_crop_list() -> BrowserTab {
  tab = open_simple_album()
  put(tab, ["Bay", "Scan"])
  tab.click("New page")
  put(tab, ["Bay"])
  tab.click(css(".offer:nth-child(2)"))
  tab.click("Make pages for 1 unused picture")
  tab.click(role(:tab, "Crop list"))
  tab
}

test "the table has every placement, with its figures and flags" {
  tab = open_crop_list()
  expect tab.texts(role(:cell)).chunks(12).map(row => row.join("|")) == [
    "1A|Bay|4000 × 2000 px|0, 0|4000 × 2000 px|5.0, 5.0 mm|200.0 × 100.0 mm|508|Repeat|210 × 210 mm|0 mm|",
    "1B|Scan|2000 × 1000 px|0, 0|2000 × 1000 px|5.0, 105.0 mm|200.0 × 100.0 mm|254|Coarse|210 × 210 mm|0 mm|",
    "2A|Bay|4000 × 2000 px|2000, 0|2000 × 2000 px|5.0, 5.0 mm|200.0 × 200.0 mm|254|Coarse Repeat|210 × 210 mm|0 mm|",
    "3A|Gran|4000 × 4000 px|0, 0|4000 × 4000 px|5.0, 5.0 mm|200.0 × 200.0 mm|508||210 × 210 mm|0 mm|",
  ]
  expect tab.texts(css(".tallies span")) == ["2 coarse prints", "1 repeated picture"]
}

test "the file for the printer says the same" {
  tab = open_crop_list()
  file = download_csv(tab)
  expect file.name == "Our album crop list.csv"
  expect file.body.starts_with("\u{feff}")
  expect file.text().lines() == [
    "Page,Place,Picture,Original width (px),Original height (px),"
      + "Crop left (px),Crop top (px),Crop width (px),Crop height (px),Left on page (mm),"
      + "Top on page (mm),Printed width (mm),Printed height (mm),Resolution (dpi),Flags,"
      + "Page width (mm),Page height (mm),Bleed (mm),Side",
    "1,1A,Bay,4000,2000,0,0,4000,2000,5.00,5.00,200.00,100.00,508,Repeat,210.00,210.00,0.00,",
    "1,1B,Scan,2000,1000,0,0,2000,1000,5.00,105.00,200.00,100.00,254,Coarse,210.00,210.00,0.00,",
    "2,2A,Bay,4000,2000,2000,0,2000,2000,5.00,5.00,200.00,200.00,254,Coarse and repeat,210.00,210.00,0.00,",
    "3,3A,Gran,4000,4000,0,0,4000,4000,5.00,5.00,200.00,200.00,508,,210.00,210.00,0.00,",
  ]
}

test "a crop that starts below the picture's top is listed so" {
  tab = open_tower_album()
  tab.click(role(:tab, "Crop list"))
  expect tab.texts(role(:cell)).join("|")
    == "1A|Tower|3800 × 5000 px|0, 992|3800 × 2216 px|10.0, 93.1 mm|190.0 × 110.8 mm|508||210 × 297 mm|0 mm|"
}

test "a picture that's squeezed to a hairline is flagged for the printer too" {
  layout = Layout { items: [Item { id: 2, content: :picture(1) }], height: 100 }
  tab = open_saved(Album {
    pictures: [Picture { id: 1, name: "Pier", width: 6000, height: 4000 }],
    pages: [Page { id: 0, layout, is_by_hand: true }],
    next_id: 3,
  })

  expect tab.texts(css("#paper .flag")) == ["Doesn't fit"]
  tab.click(role(:tab, "Crop list"))
  expect tab.texts(css("td .flag")) == ["Doesn't fit"]
  expect csv_rows(tab)[0].ends_with(",Doesn't fit,297.00,210.00,0.00,")
}

test "an empty list says what to do" {
  tab = open_simple_album()
  tab.click(role(:tab, "Crop list"))
  expect tab.is_visible("Put a picture on a page, and its crop will be listed here.")
  expect tab.is_disabled("Download CSV")
  expect tab.texts(css(".tallies span")) == ["Nothing is flagged", "3 unused pictures"]
}

test "a bound page's row follows its side" {
  album = book_of([Picture { id: 0, name: "Pier", width: 3240, height: 3440 }])
  expect csv_rows(open_saved(album))[0]
    == "1,1A,Pier,3240,3440,0,0,3240,3440,24.00,14.00,162.00,172.00,508,,200.00,200.00,0.00,Right"
  expect csv_rows(open_saved(changed(album, :move_page(0, 1))))[0]
    == "2,2A,Pier,3240,3440,0,0,3240,3440,14.00,14.00,162.00,172.00,508,,200.00,200.00,0.00,Left"
}

test "a filled page's row has its bleed, in the file, on screen and in print" {
  tab = open_saved(book_filled_by(lake()))
  expect csv_rows(tab)[0]
    == "1,1A,Lake,6000,4120,940,0,4120,4120,-3.00,-3.00,206.00,206.00,508,,200.00,200.00,3.00,Right"
  for is_printing in [false, true] {
    tab.set_printing(is_printing)
    expect tab.texts(role(:cell)).join("|")
      == "1A|Lake|6000 × 4120 px|940, 0|4120 × 4120 px|"
        + "-3.0, -3.0 mm|206.0 × 206.0 mm|508||200 × 200 mm|3 mm|Right"
  }
}

test "a picture that can't fill its page has no bleed" {
  tab = open_saved(book_filled_by(lake(mark: Rect { x: 160, y: 1000, width: 1000, height: 2000 })))
  expect csv_rows(tab)[0]
    == "1,1A,Lake,6000,4120,0,0,3881,4120,24.00,14.01,162.00,171.97,608,Can't fill,"
      + "200.00,200.00,0.00,Right"
}

test "a copy that was saved before there were books opens unbound, just as it was" {
  saved =
    `{"title":"Our album","setup":{"paper":"small_square","dpi":300,"margin_mm":14,"gap_mm":4},`
      + `"pictures":[{"id":1,"name":"Sq","width":3640,"height":3640,"is_favorite":false}],`
      + `"pages":[{"id":0,"layout":{"items":[{"id":2,"content":{"picture":1}}],"cuts":[],`
      + `"width":10000,"height":10000},"is_by_hand":false}],"next_id":3}`
  tab = open_tab("/")
  tab.add_file("old.json", "application/json", saved.bytes)
  tab.type("Open a copy", "old.json")
  expect csv_rows(tab)[0]
    == "1,1A,Sq,3640,3640,0,0,3640,3640,14.00,14.00,182.00,182.00,508,,210.00,210.00,0.00,"
}

test "no column is cut off, on a laptop or across a sheet of letter paper" {
  picture = Picture { id: 0, name: "W".repeat(60), width: 100_000, height: 100_000 }
  tab = open_saved(changed(book_filled_by(picture), :add_item(:picture(1), :new_page)))
  tab.click(role(:tab, "Crop list"))
  for (width, is_printing) in [(1280, false), (1024, false), (965, true)] {
    tab.resize(width, 800)
    tab.set_printing(is_printing)
    (last, header) =
      (tab.bounding_boxes(role(:cell))[11], tab.bounding_box(css(".output > header")))

    // The table reaches a little past its heading on screen, by the padding of its cells.
    expect last.x + last.width <= min(header.x + header.width + 12.5, F64(width) + 0.5)
    expect not tab.overflows_horizontally(css("td"))
  }
}

test "the file is in page order, however the table is sorted" {
  tab = open_tab("/")
  tab.click(role(:tab, "Crop list"))
  tab.click(role(:button, "Picture"))
  expect csv_rows(tab)[..3].map(row => row.first_bytes(4)) == ["1,1B", "1,1C", "1,1D"]
  expect tab.texts(css("td.name"))[..3]
    == ["All of us at the beach", "Along the ridge", "Birthday cake"]
}
