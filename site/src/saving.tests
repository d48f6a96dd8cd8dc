// What the browser keeps, when another tab or the browser itself gets in the way.
import json
import test_tabs { BrowserTab, css, open_blank_tab, open_tab }
import ./helpers { open_saved, open_simple_album, prints, put }
import ./rules/album { Album, read_album }
import ./rules/sample { sample }

with test_tabs

fn saved_album(tab: BrowserTab) -> Album {
  read_album(tab.stored(:unsent, "album") else "") else panic("an album has been saved")
}

// A tab that's frozen, or in the back/forward cache, isn't told of another tab's saves.
fn retitle_unheard(tab: BrowserTab) -> Album {
  theirs = Album { ..saved_album(tab), title: "Theirs" }
  tab.store(:unsent, "album", json.encode(theirs), is_heard: false)
  theirs
}

test "a tab that missed another's save catches up, and doesn't save over it" {
  tab = open_simple_album()
  put(tab, ["Bay"])
  _ = retitle_unheard(tab)
  put(tab, ["Scan"])
  expect tab.texts(css("h1")) == ["Theirs"]
  expect tab.is_visible("The album has changed meanwhile, so that wasn't done.")
  put(tab, ["Scan"])
  tab.reload()
  expect tab.texts(css("h1")) == ["Theirs"] and prints(tab).size == 2
}

test "whichever way that tab would have saved, the other's album stays, and is shown" {
  tab = open_simple_album()
  put(tab, ["Bay", "Scan"])
  tab.click("Undo")
  theirs = retitle_unheard(tab)
  buttons = each(
    "Undo",
    "Redo",
    "Favorite: Bay",
    "Delete this page",
    "Make pages for 2 unused pictures",
    "Mark or edit Bay/Remove from album",
    "New album/Replace",
  )
  for button in buttons.split('/') { tab.click(button) }
  expect saved_album(tab) == theirs
  expect tab.texts(css("h1")) == ["Theirs"] and tab.is_disabled("Undo")
  expect tab.count(css("textarea")) == 0
}

test "while the browser's storage is full, work goes on, and it's all saved once there's room" {
  tab = open_simple_album()
  tab.set_storage_full(true)
  put(tab, ["Bay", "Scan"])
  expect prints(tab).size == 2 and tab.has_text(css("body"), "couldn't be saved")
  tab.set_storage_full(false)
  put(tab, ["Gran"])
  tab.reload()
  expect prints(tab).size == 3
}

// A test can't kill the browser. That loses the latest writes to :local, but none to :unsent.
test "work outlasts a browser that's killed" {
  tab = open_tab("/")
  tab.click("New page")
  tab.store(:local, "album", none, is_heard: false)
  tab.reload()
  expect tab.texts(css(".stage h2")) == ["Page 1 of 4"]
}

test "an album that an earlier version saved is opened, and goes on from there" {
  tab = open_blank_tab()
  tab.store(:local, "album", json.encode(Album { ..Album(), title: "Last year" }))
  tab.visit("/")
  expect tab.texts(css("h1")) == ["Last year"]
  tab.click("New page")
  tab.reload()
  expect tab.texts(css("h1")) == ["Last year"] and tab.is_visible("Page 1 of 2")
}

test "the last id can be used, and then whatever needs another is refused, with a message" {
  tab = open_saved(Album { ..sample, next_id: 281_474_976_710_654 })
  put(tab, ["Picnic"])
  out_of_ids = saved_album(tab)
  expect out_of_ids.next_id == 281_474_976_710_655
  tab.click(each("New page", "Put Picnic on this page", "Make pages for 3 unused pictures"))
  expect tab.is_visible("That would make the album unreadable, so it wasn't done.")
  expect saved_album(tab) == out_of_ids
  tab.click("Undo")
  expect saved_album(tab).pages == sample.pages and tab.is_disabled("Undo")
}
