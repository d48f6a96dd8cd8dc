// Everything that can be done to an album.
import ./album { Album, Page, Settings, tells_pictures_apart }
import ./crop_position { CropPosition }
import ./layout { Caption, Content, Item, Layout, differ_only_in_positions }
import ./picture { Picture }
import ./planner
import ./setup { Setup }

// The pages that are made for unused pictures take turns at holding this many pictures, for
// variety.
const page_rhythm: List<Int> = [3, 5, 4]

pub type Destination = page(id: Int) | new_page

// Another tab can change the album while a dialog is open, and even give an id to something else.
// So a dialog's change names what it replaces by all that the person saw of it.
pub type Change =
  | add_pictures(List<Picture>)
  | update_picture(was: Picture, now: Picture)
  | remove_picture(Picture)
  | add_item(content: Content, to: Destination)
  | move_item(id: Int, to: Destination)
  | swap_items(id: Int, other_id: Int)
  | rewrite_caption(id: Int, was: Caption, now: Caption)
  | move_crop(item_id: Int, to: CropPosition)
  | remove_item(id: Int)
  | arrange(page_id: Int, layout: Layout)
  | replan(page_id: Int)
  | fill_page(item_id: Int, should_fill: Bool)
  | add_page
  | move_page(id: Int, to_index: Size)
  | remove_page(id: Int)
  | place_the_rest
  | set_up(was: Settings, now: Settings)

pub type Refusal = page_is_full | name_is_taken(Text) | is_not_alone | is_gone | is_stale

// Returns the album as it is after a change, with any page that the change affects planned again.
pub fn changed(before: Album, change: Change) -> Album fails Refusal {
  claim if succeeds and before.lists_all() { result.lists_all() }
  claim if succeeds and tells_pictures_apart(before) { tells_pictures_apart(result) }

  // A change takes only what it names. Every other item stays on its page, just as it was.
  claim if succeeds {
    every page in before.pages {
      every item in page.layout.items {
        names_item(change, page.id, item) or is_on_page(result, page.id, item)
      }
    }
  }

  // Every other picture keeps its name, size, mark and star.
  claim if succeeds {
    every picture in before.pictures {
      names_picture(change, picture) or result.pictures.has(picture)
    }
  }

  // The title and the setup are only replaced by someone who saw them.
  claim if succeeds and (result.title != before.title or result.setup != before.setup) {
    change is :set_up(was, _) and was.title == before.title and was.setup == before.setup
  }

  // An item that's moved lands on a page, with its crop's position.
  claim if succeeds and change is :move_item(id, _) { has_item(before, result, id) }

  // Moving a crop sets its item's position, and changes nothing else.
  claim if succeeds and change is :move_crop(id, to) { moves_only_crop(before, result, id, to) }

  // A swap moves no cell of a page that's arranged by hand, and no other item to another cell.
  claim if succeeds and change is :swap_items(id, other_id) {
    keeps_arrangements(before, result, id, other_id)
  }

  // A page is only set to be filled by someone who chose that, and never by the planner. For a crop
  // that's moved, the claim above says so.
  claim if succeeds and change is not :fill_page(_, true) | :move_crop(_, _) {
    fills_no_more(before, result)
  }

  var album = copy before
  match change {
    :add_pictures(pictures) => for picture in pictures { add_picture(edit album, picture) }
    :update_picture(was, now) => update_picture(edit album, was, now)
    :remove_picture(picture) => remove_picture(edit album, picture)
    :add_item(content, to) => add_item(edit album, content, to)
    :move_item(id, to) => move_item(edit album, id, to)
    :swap_items(id, other_id) => swap_items(edit album, id, other_id)
    :rewrite_caption(id, was, now) => rewrite_caption(edit album, id, was, now)
    :move_crop(item_id, to) => move_crop(edit album, item_id, to)
    :remove_item(id) => remove_items(edit album, item => item.id == id)
    :arrange(page_id, layout) => arrange(edit album, find_page(album, page_id), layout)
    :replan(page_id) => plan_again(edit album, find_page(album, page_id))
    :fill_page(item_id, should_fill) => fill_page(edit album, item_id, should_fill)
    :add_page => _ = add_page(edit album)
    :move_page(id, to_index) => move_page(edit album, id, to_index)
    :remove_page(id) => remove_page(edit album, id)
    :place_the_rest => place_the_rest(edit album)
    :set_up(was, now) => set_up(edit album, was, now)
  }

  if change is :update_picture(_, _) | :rewrite_caption(_, _, _) | :set_up(_, _) {
    refresh(edit album, before)
  }

  album
}

spec fn names_item(change: Change, page_id: Int, item: Item) -> Bool {
  match change {
    :remove_picture(picture) => item.content == :picture(picture.id)
    :remove_item(id) | :move_item(id, _) | :move_crop(id, _) => item.id == id
    :rewrite_caption(id, was, _) => item.id == id and item.content == :caption(was)
    :remove_page(id) => page_id == id
    else => false
  }
}

spec fn names_picture(change: Change, picture: Picture) -> Bool {
  match change {
    :remove_picture(was) | :update_picture(was, _) => picture == was
    else => false
  }
}

spec fn is_on_page(album: Album, page_id: Int, item: Item) -> Bool {
  any page in album.pages { page.id == page_id and page.layout.items.has(item) }
}

spec fn keeps_items(before: Album, after: Album) -> Bool {
  every page in before.pages {
    every item in page.layout.items { is_on_page(after, page.id, item) }
  }
}

// Each page that's set to be filled already was, and has the item that it had.
spec fn fills_no_more(before: Album, after: Album) -> Bool {
  every page in after.pages {
    not page.should_fill or any was in before.pages {
      was.id == page.id and was.should_fill and was.layout.items == page.layout.items
    }
  }
}

// The choice to fill a page stands for just as long as the page has the same item.
spec fn keeps_choice(was: Page, now: Page) -> Bool {
  now.should_fill == (was.should_fill and now.layout.items == was.layout.items)
}

// The item with this id is on a page, just as it was.
spec fn has_item(before: Album, after: Album, id: Int) -> Bool {
  any page in after.pages {
    any item in page.layout.items {
      item.id == id and any was in before.pages { was.layout.items.has(item) }
    }
  }
}

spec fn moves_only_crop(before: Album, after: Album, id: Int, to: CropPosition) -> Bool {
  differ_only_in_layouts(after, before)
    and (every index, now in after.pages {
      was = before.pages[index]
      (now.is_by_hand, now.should_fill) == (was.is_by_hand, was.should_fill)
        and differ_only_in_positions(was.layout, now.layout)
    })
    and any page in after.pages {
      any item in page.layout.items { item.id == id and item.position == to }
    }
}

spec fn keeps_arrangements(before: Album, after: Album, id: Int, other_id: Int) -> Bool {
  differ_only_in_layouts(after, before) and every index, was in before.pages {
    now = after.pages[index]
    if was.is_by_hand {
      now.is_by_hand
        and now.layout.cells(after.setup, index + 1) == was.layout.cells(before.setup, index + 1)
        and every place, item in was.layout.items {
          item.id == id or item.id == other_id or now.layout.items.get(place) == item
        }
    }
  }
}

// Plans each page whose brief has changed, unless it was arranged by hand.
fn refresh(edit album: Album, before: Album) {
  claim keeps_items(old album, album)

  for index, page in before.pages {
    is_same = album.brief(album.pages[index].layout.items) == before.brief(page.layout.items)
    if not is_same and not page.is_by_hand { plan_again(edit album, index) }
  }
}

spec fn differ_only_in_layouts(a: Album, b: Album) -> Bool {
  identical(a, Album { ..b, pages: a.pages })
    and a.pages.size == b.pages.size
    and every index, page in a.pages { page.id == b.pages[index].id }
}

fn plan(edit album: Album, index: Int, items: [Item]) {
  claim is_permutation(album.pages[index].layout.items, items)
  claim differ_only_in_layouts(album, old album)
  claim identical(album.pages, (old album).pages.with_item_at(index, album.pages[index]))

  offers = planner.offers(album.brief(items))

  // A page that's planned again with the items that it had is still to be filled.
  if items != album.pages[index].layout.items { album.pages[index].should_fill = false }
  album.pages[index].layout = offers.first() else Layout {}
  album.pages[index].is_by_hand = false
}

fn plan_again(edit album: Album, index: Int) {
  plan(edit album, index, copy album.pages[index].layout.items)
}

fn take_id(edit album: Album) -> Int {
  album.next_id += 1
  album.next_id - 1
}

fn find_page(album: Album, id: Int) -> Int { album.page_index(id) else fail Refusal.is_gone }

fn find_item(album: Album, id: Int) -> (Int, Int) { album.locate(id) else fail Refusal.is_gone }

fn find_picture(album: Album, picture: Picture) -> Int {
  album.pictures.find(picture) else fail Refusal.is_stale
}

fn set_up(edit album: Album, was: Settings, now: Settings) {
  if album.settings() != was { fail Refusal.is_stale }
  album.title = now.title
  album.setup = now.setup
}

fn add_picture(edit album: Album, picture: Picture) {
  if album.picture_named(picture.name) is some(other) { fail Refusal.name_is_taken(other.name) }
  id = take_id(edit album)
  album.pictures.push(Picture { ..picture, id })
}

fn update_picture(edit album: Album, was: Picture, now: Picture) {
  claim if succeeds and (old album).lists_all() { album.lists_all() }
  claim if succeeds and tells_pictures_apart(old album) { tells_pictures_apart(album) }

  index = find_picture(album, was)
  if album.picture_named(now.name) is some(other) and other.id != was.id {
    fail Refusal.name_is_taken(other.name)
  }

  album.pictures[index] = Picture { ..now, id: was.id }
}

fn remove_picture(edit album: Album, picture: Picture) {
  claim if succeeds and (old album).lists_all() { album.lists_all() }
  claim if succeeds and tells_pictures_apart(old album) { tells_pictures_apart(album) }

  _ = find_picture(album, picture)
  remove_items(edit album, item => item.content == :picture(picture.id))
  album.pictures.retain(listed => listed != picture)
}

fn remove_items(edit album: Album, should_go: fn(Item) -> Bool) {
  claim differ_only_in_layouts(album, old album)
  claim every index, page in album.pages { keeps_choice((old album).pages[index], page) }
  claim every index, page in album.pages {
    is_permutation(
      page.layout.items,
      (old album).pages[index].layout.items.filter(item => not should_go(item)),
    )
  }

  for index in 0..album.pages.size {
    invariant differ_only_in_layouts(album, old album)
    invariant every later in index..album.pages.size {
      album.pages[later] == (old album).pages[later]
    }

    invariant every done in 0..index { keeps_choice((old album).pages[done], album.pages[done]) }
    invariant every done in 0..index {
      is_permutation(
        album.pages[done].layout.items,
        (old album).pages[done].layout.items.filter(item => not should_go(item)),
      )
    }

    kept = album.pages[index].layout.items.filter(item => not should_go(item))
    if kept.size < album.pages[index].layout.items.size { plan(edit album, index, kept) }
  }
}

fn add_item(edit album: Album, content: Content, to: Destination) {
  if content is :picture(id) and album.picture(id) is none { fail Refusal.is_gone }
  item = Item { id: take_id(edit album), content }
  put_item(edit album, item, to)
}

fn put_item(edit album: Album, item: Item, to: Destination) {
  claim keeps_items(old album, album)

  index = match to {
    :page(id) => find_page(album, id)
    :new_page => add_page(edit album)
  }

  if album.pages[index].is_full() { fail Refusal.page_is_full }
  plan(edit album, index, album.pages[index].layout.items + [item])
}

fn move_item(edit album: Album, id: Int, to: Destination) {
  claim if succeeds and (old album).lists_all() { album.lists_all() }

  (page, index) = find_item(album, id)
  if to == :page(album.pages[page].id) { return }
  item = album.pages[page].layout.items[index]
  remove_items(edit album, other => other.id == id)
  put_item(edit album, item, to)
}

fn swap_items(edit album: Album, id: Int, other_id: Int) {
  claim keeps_items(old album, album)
  claim if succeeds and (old album).lists_all() { album.lists_all() }
  claim if succeeds { keeps_arrangements(old album, album, id, other_id) }

  (page, index) = find_item(album, id)
  (other_page, other_index) = find_item(album, other_id)
  if other_page != page { fail Refusal.is_gone }
  if index == other_index { return }
  if album.pages[page].is_by_hand {
    return album.pages[page].layout.items.swap(index, other_index)
  }

  layout = album.pages[page].layout
  arrange(edit album, page, planner.swapped(layout, index, other_index, album.brief(layout.items)))
}

// Undo in another tab can hand the caption's id to a picture, while its dialog is still open.
fn rewrite_caption(edit album: Album, id: Int, was: Caption, now: Caption) {
  (page, index) = find_item(album, id)
  :caption(current) = album.pages[page].layout.items[index].content else fail Refusal.is_gone
  if current != was { fail Refusal.is_stale }
  album.pages[page].layout.items[index].content = :caption(now)
}

fn move_crop(edit album: Album, item_id: Int, to: CropPosition) {
  (page, index) = find_item(album, item_id)
  if album.pages[page].layout.items[index].content is :caption(_) { fail Refusal.is_gone }
  album.pages[page].layout.items[index].position = to
}

// A layout that was made before the page's items last changed is refused.
fn arrange(edit album: Album, index: Int, layout: Layout) {
  claim is_permutation(album.pages[index].layout.items, (old album).pages[index].layout.items)

  edit page = album.pages[index]
  if layout.items.sorted_by(item => item.id) != page.layout.items.sorted_by(item => item.id) {
    fail Refusal.is_gone
  }

  page.should_fill = false
  page.layout = layout
  page.is_by_hand = true
}

fn fill_page(edit album: Album, item_id: Int, should_fill: Bool) {
  (index, _) = find_item(album, item_id)
  if not album.pages[index].layout.is_one_picture() { fail Refusal.is_not_alone }
  album.pages[index].should_fill = should_fill
}

// Returns the new page's index.
fn add_page(edit album: Album) -> Int {
  id = take_id(edit album)
  album.pages.push(Page { id })
  album.pages.size - 1
}

fn move_page(edit album: Album, id: Int, to_index: Size) {
  claim keeps_items(old album, album)

  page = album.pages.remove(find_page(album, id))
  album.pages.insert(min(to_index, album.pages.size), page)
}

fn remove_page(edit album: Album, id: Int) {
  album.pages.retain(page => page.id != id)
  if album.pages.is_empty() { _ = add_page(edit album) }
}

// Empty pages are used before any are added.
fn place_the_rest(edit album: Album) {
  claim keeps_items(old album, album)
  claim if (old album).lists_all() { album.lists_all() }
  claim if tells_pictures_apart(old album) { tells_pictures_apart(album) }
  claim fills_no_more(old album, album)

  for group in page_groups(album.unplaced()) {
    index = album.pages.find_where(page => page.layout.items.is_empty()) else add_page(edit album)
    var items = List<Item>()
    for picture in group {
      items.push(Item { id: take_id(edit album), content: :picture(picture.id) })
    }

    plan(edit album, index, items)
  }
}

// The pictures stay in order, and no favorite has to share its page with another.
fn page_groups(pictures: [Picture]) -> List<List<Picture>> {
  claim every group in result {
    every picture in group { pictures.has(picture) }
  }

  var groups = List<List<Picture>>(), group = List<Picture>()
  for picture in pictures {
    has_rival = picture.is_favorite and group.any(other => other.is_favorite)
    if has_rival or group.size == page_rhythm[groups.size % page_rhythm.size] {
      groups.push(replace(edit group, []))
    }

    group.push(picture)
  }

  if not group.is_empty() { groups.push(group) }
  groups
}
