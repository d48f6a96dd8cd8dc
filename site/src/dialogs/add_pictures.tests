import codec
import test_tabs { becomes_true, css }
import ../helpers { csv_rows, open_saved, open_simple_album, put }
import ../rules/album { Album, read_album }

with test_tabs

const png_of_3_by_2 =
  "iVBORw0KGgoAAAANSUhEUgAAAAMAAAACAQAAAAC1D1u3AAAADElEQVR4nGNgYGAAAAAEAAH2FzhVAAAAAElFTkSuQmCC"

const drop_hint = "To list photo files, press Add pictures, and drop them on the list there."

test "a list is added only once all of it is right" {
  tab = open_simple_album()
  tab.click("Add pictures")
  tab.type(css("textarea"), "Pier 800 x 600\nbay 600 x 800")
  expect tab.is_visible("Line 2: there's already a picture with that name.")
  expect tab.is_disabled("Add 1 picture")
  tab.type(css("textarea"), "Pier 800 x 600\nBay 2 600 x 800")
  tab.click("Add 2 pictures")
  expect tab.texts(css(".picture-card strong"))[3..] == ["Pier", "Bay 2"]
  expect tab.texts(css(".pixels"))[3..] == ["800 × 600", "600 × 800"]
}

test "a list that's canceled adds nothing" {
  tab = open_simple_album()
  tab.click("Add pictures")
  tab.type(css("textarea"), "Pier 800 x 600")
  tab.click("Cancel")
  expect tab.count(css(".picture-card")) == 3
}

test "photo files are measured, and other files are reported" {
  tab = open_simple_album()
  tab.click("Add pictures")
  tab.add_file("notes.txt", "text/plain", "hello".bytes)
  tab.add_file("dot.png", "image/png", codec.from_base64(png_of_3_by_2) else panic("it's base64"))
  tab.drop_files(css("textarea"), ["notes.txt", "dot.png"])
  expect becomes_true(3s, () => tab.value(css("textarea")) == "dot.png 3 x 2")
  expect tab.is_visible("This browser can't read notes.txt. Type its size instead.")
  expect not tab.is_visible(drop_hint)
}

test "a photo that's dropped anywhere else doesn't take the page's place" {
  set_time_limit(120s)
  tab = open_simple_album()
  tab.add_file("dot.png", "image/png", codec.from_base64(png_of_3_by_2) else panic("it's base64"))
  for place in ["#paper", ".tray", "h1", "dialog h2", "dialog footer"] {
    if place == "dialog h2" { tab.click("Add pictures") }
    expect becomes_true(20s, () => not tab.is_visible(drop_hint))
    tab.drop_files(css(place), ["dot.png"])
    expect tab.is_visible(drop_hint)
  }
}

test "a name with a × is listed as it's written, and only once" {
  tab = open_simple_album()
  tab.click("Add pictures")
  tab.type(css("textarea"), "Print 10×15.jpg 1800 × 1200")
  tab.click("Add 1 picture")
  expect tab.texts(css(".picture-card strong"))[3..] == ["Print 10×15.jpg"]
  expect tab.texts(css(".pixels"))[3..] == ["1800 × 1200"]
  put(tab, ["Print 10×15.jpg"])
  tab.click("Add pictures")
  tab.type(css("textarea"), "Print 10×15.jpg 1800 × 1200")
  expect tab.is_visible("Line 1: there's already a picture with that name.")
  tab.click("Cancel")
  expect csv_rows(tab)[0].starts_with("1,1A,Print 10×15.jpg,1800,1200,")
}

test "a photo file is listed under its own name" {
  set_time_limit(120s)
  name = each("Print 10×15.jpg", `"Beach", day.png`, " scan.png", "Sad :(")
  tab = open_simple_album()
  tab.click("Add pictures")
  tab.add_file(name, "image/png", codec.from_base64(png_of_3_by_2) else panic("it's base64"))
  tab.drop_files(css("textarea"), [name])
  expect becomes_true(3s, () => tab.is_visible("Add 1 picture"))
  tab.click("Add 1 picture")

  // Saving its dialog doesn't rename it either.
  tab.click(css(".picture-card:nth-child(4) .well"))
  tab.click("Save")
  tab.click("Save a copy")
  album = read_album(tab.downloads()[0].text()) else panic("a copy can be opened")
  expect album.pictures[3].name == name
}

test "lines with signs, quotes and units are listed or refused, one after another" {
  tab = open_saved(Album())
  for (line, problem) in [
    ("Sad :( 4032 x 3024", ""),
    (`"Sad :(";4032;3024`, ""),
    ("Pier (800 x 600 pixels)", ""),
    (`"PIER",800,600`, "Line 1: there's already a picture with that name."),
    (`"Bay, 2";1 200;800`, "Line 1: write each side as plain digits, such as 4032 x 3024."),
    (`"Bay, 2",200,800`, ""),
  ] {
    tab.click("Add pictures")
    tab.type(css("textarea"), line)
    expect tab.texts(css("dialog p.danger")).join("") == problem
    tab.click(if problem == "" { "Add 1 picture" } else { "Cancel" })
  }

  expect tab.texts(css(".picture-card strong")) == ["Sad", "Sad :(", "Pier", "Bay, 2"]
  expect tab.texts(css(".pixels")) == ["4032 × 3024", "4032 × 3024", "800 × 600", "200 × 800"]
}
