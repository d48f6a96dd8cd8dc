// README.md's example, step by step. If one of them changes, so must the other.
import test_tabs { css, open_tab, role }
import ./helpers { download_csv }

with test_tabs

const listing = """
  Beach day 4032 x 3024
  Birthday cake 3024 x 4032
  Grandma in 1968 1280 x 900
  """

test "a newcomer gets from a new album to the printer's file" {
  set_time_limit(120s)
  tab = open_tab("/")
  tab.click("New album")
  tab.paste(css("textarea"), listing)
  for button in [
    "Add 3 pictures",
    "Mark or edit Birthday cake",
    "Mark all of it",
    "Save",
    "Favorite: Beach day",
    "Make pages for 3 unused pictures",
  ] {
    tab.click(button)
  }

  expect tab.is_visible("Page 1 of 1") and tab.count(css(".offer")) == 6
  expect tab.texts(css(".offer:nth-child(1)[aria-pressed=true] small")) == ["Worst crop: 26%"]
  tab.click(css(".offer:nth-child(2)"))
  expect tab.texts(css("#paper .flag")) == ["226 dpi"]
  expect tab.texts(css(".check-coarse strong")) == ["1C · Grandma in 1968"]
  tab.click(css(".offer:nth-child(1)"))
  expect tab.count(css("#paper .flag")) == 0
  tab.click(role(:tab, "Proofs"))
  expect tab.is_visible("Print or save as PDF")
  file = download_csv(tab)
  expect file.name == "Our album crop list.csv"
  expect file.text().lines()[1..] == [
    "1,1A,Beach day,4032,3024,516,0,3000,3024,14.00,14.02,180.52,181.96,422,,297.00,210.00,0.00,",
    "1,1B,Birthday cake,3024,4032,0,0,3024,4032,198.57,14.00,84.37,112.49,910,,297.00,210.00,0.00,",
    "1,1C,Grandma in 1968,1280,900,59,0,1161,900,198.52,130.50,84.48,65.49,349,,297.00,210.00,0.00,",
  ]
}
