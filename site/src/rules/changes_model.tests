// Makes random changes of every kind, and compares each with a plain model that has no layouts.
import json
import ../helpers { note_on }
import ./album { Album, Page, read_album }
import ./changes { Change, Destination, Refusal, changed }
import ./crop_list { entries }
import ./crop_position { CropPosition }
import ./layout { Content, Item, Layout }
import ./moves { Move, change_for, photo }
import ./picture { Picture }
import ./planner
import ./setup { Setup }
import ./sheet { sheets }

// This stands for any id that a change gives out.
const new_id = -1

data ModelPage { id: Int, items: List<Item> = [], should_fill: Bool = false }
data Model { title: Text, setup: Setup, pictures: List<Picture>, pages: List<ModelPage> }

fn model_of(album: Album, first_new_id: Int) -> Model {
  pages = album.pages.map(page => ModelPage {
    id: page.id,
    items: page.layout.items,
    should_fill: page.should_fill,
  })

  var model = Model { title: album.title, setup: album.setup, pictures: album.pictures, pages }
  for edit picture in model.pictures {
    if picture.id >= first_new_id { picture.id = new_id }
  }

  for edit page in model.pages {
    if page.id >= first_new_id { page.id = new_id }
    for edit item in page.items {
      if item.id >= first_new_id { item.id = new_id }
    }

    page.items.sort_by(item => item.id)
  }

  model
}

fn ModelPage.item_ids(self) -> List<Int> { @items.map(item => item.id) }

// The choice to fill a page ends when an item joins it or leaves it.
fn Model.apply(edit self, change: Change) {
  before = copy @pages
  @carry_out(change)
  for edit page in @pages {
    if not before.any(was => was.id == page.id and was.item_ids() == page.item_ids()) {
      page.should_fill = false
    }
  }
}

fn Model.carry_out(edit self, change: Change) {
  match change {
    :add_pictures(pictures) => for picture in pictures {
      refuse_namesake(picture, @pictures)
      @pictures.push(Picture { ..picture, id: new_id })
    }
    :update_picture(was, now) => {
      if not @pictures.has(was) { fail Refusal.is_stale }
      refuse_namesake(now, @pictures.filter(other => other.id != was.id))
      @pictures[@picture_index(was.id)] = now
    }
    :remove_picture(was) => {
      if not @pictures.has(was) { fail Refusal.is_stale }
      @pictures.retain(picture => picture.id != was.id)
      for edit page in @pages { page.items.retain(item => item.content != :picture(was.id)) }
    }
    :add_item(content, to) => {
      if content is :picture(id) { _ = @picture_index(id) }
      @put(Item { id: new_id, content }, to)
    }
    :move_item(id, to) => {
      (page, index) = @find(id)
      item = @pages[page].items.remove(index)
      @put(item, to)
    }
    :swap_items(id, other_id) => if @find(id).0 != @find(other_id).0 { fail Refusal.is_gone }
    :rewrite_caption(id, was, now) => {
      (page, index) = @find(id)
      if @pages[page].items[index].content is :picture(_) { fail Refusal.is_gone }
      if @pages[page].items[index].content != :caption(was) { fail Refusal.is_stale }
      @pages[page].items[index].content = :caption(now)
    }
    :move_crop(id, to) => {
      (page, index) = @find(id)
      :picture(_) = @pages[page].items[index].content else fail Refusal.is_gone
      @pages[page].items[index].position = to
    }
    :remove_item(id) => for edit page in @pages { page.items.retain(item => item.id != id) }
    :arrange(id, layout) => {
      items = layout.items.sorted_by(item => item.id)
      if items != @pages[@page_index(id)].items { fail Refusal.is_gone }
      @pages[@page_index(id)].should_fill = false
    }
    :fill_page(id, should_fill) => {
      (page, index) = @find(id)
      items = @pages[page].items
      if items.size > 1 or items[index].content is :caption(_) { fail Refusal.is_not_alone }
      @pages[page].should_fill = should_fill
    }
    :replan(id) => _ = @page_index(id)
    :add_page => @pages.push(ModelPage { id: new_id })
    :move_page(id, to_index) => {
      page = @pages.remove(@page_index(id))
      if to_index < @pages.size { @pages.insert(to_index, page) } else { @pages.push(page) }
    }
    :remove_page(id) => {
      @pages.retain(page => page.id != id)
      if @pages.is_empty() { @pages.push(ModelPage { id: new_id }) }
    }
    :place_the_rest => panic("the model doesn't say how pictures are grouped")
    :set_up(was, now) => {
      if @title != was.title or @setup != was.setup { fail Refusal.is_stale }
      @title = now.title
      @setup = now.setup
    }
  }
}

fn refuse_namesake(picture: Picture, others: [Picture]) {
  for other in others {
    if other.name.equals_no_case_ascii(picture.name) { fail Refusal.name_is_taken(other.name) }
  }
}

fn Model.picture_index(self, id: Int) -> Int {
  @pictures.find_where(picture => picture.id == id) else fail Refusal.is_gone
}

fn Model.page_index(self, id: Int) -> Int {
  @pages.find_where(page => page.id == id) else fail Refusal.is_gone
}

fn Model.find(self, id: Int) -> (Int, Int) {
  for page_index, page in @pages {
    for index, item in page.items {
      if item.id == id { return (page_index, index) }
    }
  }

  fail Refusal.is_gone
}

fn Model.put(edit self, item: Item, to: Destination) {
  :page(id) = to else return @pages.push(ModelPage { id: new_id, items: [item] })
  edit items = @pages[@page_index(id)].items
  if items.size == 9 { fail Refusal.page_is_full }
  items.push(item)
  items.sort_by(each_item => each_item.id)
}

// It has a page that's arranged by hand, a caption, a repeat that fills its page, two moved
// crops, an unused picture and an empty page.
fn opening_album() -> Album {
  var album = Album()
  steps: List<Change> = [
    :add_pictures([photo(0), photo(100)]),
    :place_the_rest,
    note_on(0),
    :swap_items(3, 4),
    :add_item(:picture(1), :new_page),
    :fill_page(6, true),
    :move_crop(4, CropPosition { across: 0, down: 80 }),
    :move_crop(6, CropPosition { down: 15 }),
    :add_pictures([photo(200)]),
    :add_page,
  ]
  for step in steps { album = changed(album, step) }
  album
}

// Returns none if the change is refused.
fn checked(before: Album, change: Change) -> Album? {
  if change is :place_the_rest { return checked_placing_the_rest(before) }
  var model = model_of(before, before.next_id)
  model.apply(change) catch refusal {
    _ = changed(before, change) catch actual {
      expect actual == refusal
      return none
    }

    panic("a change went ahead, though it should have been refused")
  }

  after = changed(before, change)
  expect model_of(after, before.next_id) == model
  after
}

// Each unused picture is placed once, in order, and what was there before is left alone.
fn checked_placing_the_rest(before: Album) -> Album {
  after = changed(before, :place_the_rest)
  had = before.pages.flat_map(page => page.layout.items.map(item => item.content))
  unused = before.pictures.map(it => Content.picture(it.id)).filter(it => not had.has(it))
  added = after.pages.flat_map(page => page.layout.items).filter(item => item.id >= before.next_id)
  expect added.sorted_by(item => item.id).map(item => item.content) == unused
  expect Album { ..after, pages: before.pages, next_id: before.next_id } == before
  expect after.pages.count(page => page.should_fill) == before.pages.count(page => page.should_fill)
  for index, page in before.pages {
    expect page.layout.items.is_empty() or after.pages[index] == page
  }

  after
}

fn item_ids(page: Page) -> List<Int> { page.layout.items.map(item => item.id) }

// A page that you've arranged stays as it is until something joins it or leaves it.
fn check_arrangement(was: Page, now: Page, change: Change) {
  ids = item_ids(was)
  if change is :arrange(id, layout) and id == was.id {
    expect now.is_by_hand and now.layout == layout
  } else if change is :swap_items(a, b) and ids.has(a) and a != b {
    expect now.is_by_hand
    expect item_ids(now) == ids.map(id => if id == a { b } else if id == b { a } else { id })
    if was.is_by_hand {
      expect Layout { ..now.layout, items: was.layout.items } == was.layout
    }
  } else if was.is_by_hand
      and change != :replan(was.id)
      and item_ids(now).sorted() == ids.sorted() {
    expect now.is_by_hand and item_ids(now) == ids
    expect Layout { ..now.layout, items: was.layout.items } == was.layout
  } else {
    expect not now.is_by_hand
  }
}

// Every other page has the planner's first choice.
fn check_plans(before: Album, after: Album) {
  for page in after.pages {
    brief = after.brief(page.layout.items)
    is_as_before = before.pages.has(page) and before.brief(page.layout.items) == brief
    if page.is_by_hand or is_as_before { continue }
    expect page.layout == (planner.offers(brief).first() else Layout {})
  }
}

// The printer gets a row for each use of a picture, which is flagged if there are several.
fn check_crop_list(album: Album) {
  rows = sheets(album).flat_map(sheet => entries(sheet))
  for picture in album.pictures {
    own = rows.filter(row => row.name == picture.name)
    expect own.map(row => row.page) == album.pages_with(picture.id)
    expect own.all(row => row.flags.has(:repeated) == (own.size > 1))
  }
}

// A stale change was chosen two steps earlier, as if a dialog or another tab had fallen behind.
type Step { move: Move, first: u8, second: u8, is_stale: Bool }
type Steps = List<Step> where it.size <= 12

test "each change does what the model does, or is refused for the same reason" (steps: Steps) {
  set_time_limit(120s)
  var history: List<Album> = [opening_album()]
  for step in steps {
    before = history[history.size - 1]
    seen = if step.is_stale { history[max(history.size - 3, 0)] } else { before }
    change = change_for(seen, step.move, step.first, step.second) else continue
    after = checked(before, change) else continue
    expect read_album(json.encode(after)) == after
    for was in before.pages {
      for now in after.pages {
        if now.id == was.id { check_arrangement(was, now, change) }
      }
    }

    check_plans(before, after)
    check_crop_list(after)
    history.push(after)
  }
}
