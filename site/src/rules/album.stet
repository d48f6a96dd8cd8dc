// The whole document: a family's pictures, and the pages that they're on.
import json { Json }
import unicode
import ./judge { Piece }
import ./layout { Content, Item, Layout, max_items }
import ./lettering { Wording }
import ./picture { Picture }
import ./planner { Brief }
import ./setup { Setup }

// The planner leaves a page that's arranged by hand alone, until an item joins it or leaves it.
// `should_fill` is the choice of Fill the page. It stands even while the picture can't, and the
// layout is kept for when it's set back.
pub data Page {
  key id: Int,
  layout: Layout = Layout {},
  is_by_hand: Bool = false,
  should_fill: Bool = false,
} where not should_fill or layout.is_one_picture()

// Pictures, pages and items all take their ids from `next_id`.
pub data Album {
  title: Text = "Our album",
  setup: Setup = Setup {},
  pictures: List<Picture>,
  pages: List<Page>,
  next_id: Int,
}

pub Album is Json

// What's chosen for the album as a whole.
pub data Settings { title: Text, setup: Setup }

pub fn Album.new() -> Album {
  claim result.lists_all() and tells_pictures_apart(result)

  Album { pictures: [], pages: [Page { id: 0 }], next_id: 1 }
}

pub fn Album.settings(self) -> Settings { Settings { title: @title, setup: @setup } }

// A full page has no room for another item. One whose picture runs out to its edges is filled.
pub fn Page.is_full(self) -> Bool { @layout.items.size == max_items }

pub fn Album.picture(self, id: Int) -> Picture? {
  claim (result is not none) == is_listed(:picture(id), @pictures)

  @pictures.first_where(picture => picture.id == id)
}

// The picture that an item on a page names.
pub fn Album.placed_picture(self, id: Int) -> Picture {
  @picture(id) else panic("a placed picture is always listed")
}

pub fn Album.page_index(self, id: Int) -> Int? { @pages.find_where(page => page.id == id) }

// The index of the page that an item is on, and its index on that page.
pub fn Album.locate(self, item_id: Int) -> (Int, Int)? {
  for page_index, page in @pages {
    if page.layout.items.find_where(item => item.id == item_id) is some(index) {
      return (page_index, index)
    }
  }

  none
}

pub fn Album.uses(self, picture_id: Int) -> Int {
  @pages.sum(page => page.layout.items.count(item => item.content == :picture(picture_id)))
}

// The number of the page for each use of a picture.
pub fn Album.pages_with(self, picture_id: Int) -> List<Int> {
  var numbers = List<Int>()
  for index, page in @pages {
    for item in page.layout.items {
      if item.content == :picture(picture_id) { numbers.push(index + 1) }
    }
  }

  numbers
}

pub fn Album.unplaced(self) -> List<Picture> { @pictures.filter(picture => @uses(picture.id) == 0) }

// The printer finds a picture by its name, so no two may share one. That also stops a picture
// that's listed twice from being used twice without a flag.
pub fn Album.picture_named(self, name: Str) -> Picture? {
  key = unicode.name_key(name)
  @pictures.first_where(picture => unicode.name_key(picture.name) == key)
}

// The items are put in a fixed order, so that the offers don't change when one of them is chosen.
pub fn Album.brief(self, unordered: [Item]) -> Brief {
  claim is_permutation(result.items, unordered)

  items = unordered.sorted_by(item => (reading_rank(item.content), item.id))
  pieces = items.map(item => match item.content {
    :picture(id) => Piece.picture(@placed_picture(id))
    :caption(caption) => Piece.caption(Wording(caption))
  })

  Brief { items, pieces, setup: @setup }
}

// A title goes before the pictures, and a note after them.
fn reading_rank(content: Content) -> Int {
  :caption(caption) = content else return 1
  if caption.style == :title { 0 } else { 2 }
}

// Whether every picture that's on a page is listed, without which the page can't be drawn.
pub fn Album.lists_all(self) -> Bool {
  @pages.all(page => page.layout.items.all(item => is_listed(item.content, @pictures)))
}

pub fn is_listed(content: Content, pictures: [Picture]) -> Bool {
  :picture(id) = content else return true
  pictures.any(picture => picture.id == id)
}

// No two pictures share an id or a name, and the next to be listed will get an id of its own.
pub spec fn tells_pictures_apart(album: Album) -> Bool {
  every later, picture in album.pictures {
    picture.id < album.next_id and every earlier in 0..later {
      album.pictures[earlier].id != picture.id
        and unicode.name_key(album.pictures[earlier].name) != unicode.name_key(picture.name)
    }
  }
}

// What an album is checked for, both before it's saved and when it's read.
pub fn Album.is_sound(self) -> Bool {
  items = @pages.flat_map(page => page.layout.items)
  ids = @pictures.map(picture => picture.id)
    + @pages.map(page => page.id)
    + items.map(item => item.id)
  names = Set.of(@pictures.map(picture => unicode.name_key(picture.name)))
  has_own_ids = Set.of(ids).size == ids.size and ids.all(id => 0 <= id < @next_id < 1 << 48)
  has_own_ids and @lists_all() and names.size == @pictures.size and not @pages.is_empty()
}

pub fn read_album(text: Str) -> Album? {
  claim if result is some(saved) { saved.lists_all() and tells_pictures_apart(saved) }

  album = try json.try_decode<Album>(text)
  if album.is_sound() { album } else { none }
}

pub proof fn sound_album_opens_as_it_was(album: Album) {
  claim if album.is_sound() { read_album(json.encode(album)) == album }
}
