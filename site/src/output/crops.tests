import test_tabs { BrowserTab, css, role }
import ../helpers { open_saved, open_simple_album, open_tower_album, put }
import ../rules/album { Album, Page }
import ../rules/layout { Item, Layout }
import ../rules/picture { Picture }

with test_tabs

// Page 1 has Bay above Scan, Bay fills page 2, and Gran fills page 3.
fn open_crop_list() -> BrowserTab {
  tab = open_simple_album()
  put(tab, ["Bay", "Scan"])
  tab.click("New page")
  put(tab, ["Bay"])
  tab.click(css(".offer:nth-child(2)"))
  tab.click("Make pages for 1 unused picture")
  tab.click(role(:tab, "Crop list"))
  tab
}

test "the table has every placement, with its figures and flags" {
  tab = open_crop_list()
  expect tab.texts(role(:cell)).chunks(9).map(row => row.join("|")) == [
    "1A|Bay|4000 × 2000 px|0, 0|4000 × 2000 px|5.0, 5.0 mm|200.0 × 100.0 mm|508|Repeat",
    "1B|Scan|2000 × 1000 px|0, 0|2000 × 1000 px|5.0, 105.0 mm|200.0 × 100.0 mm|254|Coarse",
    "2A|Bay|4000 × 2000 px|2000, 0|2000 × 2000 px|5.0, 5.0 mm|200.0 × 200.0 mm|254|Coarse Repeat",
    "3A|Gran|4000 × 4000 px|0, 0|4000 × 4000 px|5.0, 5.0 mm|200.0 × 200.0 mm|508|",
  ]
  expect tab.texts(css(".tallies span")) == ["2 coarse prints", "1 repeated picture"]
}

test "the file for the printer says the same" {
  tab = open_crop_list()
  tab.click("Download CSV")
  file = tab.downloads()[0]
  expect file.name == "Our album crop list.csv"
  expect file.body.starts_with("\u{feff}")
  expect file.text().lines() == [
    "Page,Place,Picture,Original width (px),Original height (px),"
      + "Crop left (px),Crop top (px),Crop width (px),Crop height (px),Left on page (mm),"
      + "Top on page (mm),Printed width (mm),Printed height (mm),Resolution (dpi),Flags",
    "1,1A,Bay,4000,2000,0,0,4000,2000,5.00,5.00,200.00,100.00,508,Repeat",
    "1,1B,Scan,2000,1000,0,0,2000,1000,5.00,105.00,200.00,100.00,254,Coarse",
    "2,2A,Bay,4000,2000,2000,0,2000,2000,5.00,5.00,200.00,200.00,254,Coarse and repeat",
    "3,3A,Gran,4000,4000,0,0,4000,4000,5.00,5.00,200.00,200.00,508,",
  ]
}

test "a crop that starts below the picture's top is listed so" {
  tab = open_tower_album()
  tab.click(role(:tab, "Crop list"))
  expect tab.texts(role(:cell)).join("|")
    == "1A|Tower|3800 × 5000 px|0, 992|3800 × 2216 px|10.0, 93.1 mm|190.0 × 110.8 mm|508|"
}

test "a picture that's squeezed to a hairline is flagged for the printer too" {
  layout = Layout { items: [Item { id: 2, content: :picture(1) }], height: 100 }
  tab = open_saved(Album {
    pictures: [Picture { id: 1, name: "Pier", width: 6000, height: 4000 }],
    pages: [Page { id: 0, layout, is_by_hand: true }],
    next_id: 3,
  })

  expect tab.texts(css("#paper .flag")) == ["Doesn't fit"]
  tab.click(role(:tab, "Crop list"))
  expect tab.texts(css("td .flag")) == ["Doesn't fit"]
  tab.click("Download CSV")
  expect tab.downloads()[0].text().lines()[1].ends_with(",Doesn't fit")
}

test "an empty list says what to do" {
  tab = open_simple_album()
  tab.click(role(:tab, "Crop list"))
  expect tab.is_visible("Put a picture on a page, and its crop will be listed here.")
  expect tab.is_disabled("Download CSV")
  expect tab.texts(css(".tallies span")) == ["Nothing is flagged", "3 unused pictures"]
}
