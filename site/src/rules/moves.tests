// Random changes of every kind, for the tests of what a change does.
import ./album { Album, Settings }
import ./changes { Change, Destination }
import ./crop_position { CropPosition }
import ./layout { Caption, Item }
import ./picture { Picture }
import ./planner
import ./setup { Paper, Setup }

pub type Move =
  | list
  | rename
  | mark
  | resize
  | star
  | unlist
  | add_picture
  | add_caption
  | move
  | swap
  | rewrite
  | move_crop
  | take_off
  | pick
  | replan
  | fill_page
  | add_page
  | reorder
  | send_far
  | tear_out
  | place_the_rest
  | set_up

// There are so few that they often clash.
const names: List<Text> = ["Pier", "PIER", "Dog", "dog", "Gran", "Bay", "Cake"]

fn one_of<T: Copy>(choices: [T], number: Int) -> T? { choices.get(number % max(choices.size, 1)) }

pub fn photo(number: u8) -> Picture {
  Picture { id: 0, name: names[number % names.size], width: 3000 + 20 * Int(number), height: 4000 }
}

fn update(picture: Picture, edited: fn(Picture) -> Picture) -> Change {
  :update_picture(picture, edited(picture))
}

// If the item is a picture, this is what a dialog would ask for whose caption once had that id.
fn rewrite(item: Item, caption: Caption) -> Change {
  :rewrite_caption(item.id, if item.content is :caption(was) { was } else { caption }, caption)
}

// The change that someone would ask for, who saw this album.
pub fn change_for(seen: Album, move: Move, first: u8, second: u8) -> Change? {
  items = seen.pages.flat_map(page => page.layout.items)
  (picture, item_id) = (one_of(seen.pictures, first), one_of(items, first)?.id)
  page = try one_of(seen.pages, second)
  to: Destination = if second % 5 == 4 { :new_page } else { :page(page.id) }
  caption = Caption {
    text: "Hello ".repeat(second % 9 + 1),
    style: if second % 2 == 0 { :note } else { :title },
  }

  match move {
    :list => :add_pictures([photo(first), photo(second)])
    :rename => update(try picture, it => Picture { ..it, name: photo(second).name })
    :mark => update(try picture, it => it.with_mark(first, second, 2900, 1000))
    :resize => update(try picture, it => it.resized(6000, 900 + 30 * Int(second)))
    :star => update(try picture, it => Picture { ..it, is_favorite: not it.is_favorite })
    :unlist => :remove_picture(try picture)
    :add_picture => :add_item(:picture(try picture?.id), to)
    :add_caption => :add_item(:caption(caption), to)
    :move => :move_item(try item_id, to)
    :swap => :swap_items(try item_id, try one_of(items, second)?.id)
    :rewrite => rewrite(try one_of(items, first), caption)
    :move_crop => {
      across = if second % 3 == 0 { none } else { some(second % 101) }
      down = if second % 4 == 0 { none } else { some(first % 101) }
      :move_crop(try item_id, CropPosition { across, down })
    }
    :take_off => :remove_item(try item_id)
    :pick => :arrange(page.id, try one_of(planner.offers(seen.brief(page.layout.items)), first))
    :replan => :replan(page.id)
    :fill_page => :fill_page(try item_id, second % 3 != 0)
    :add_page => :add_page
    :reorder => :move_page(page.id, first % 5)
    :send_far => :move_page(page.id, first)
    :tear_out => :remove_page(page.id)
    :place_the_rest => :place_the_rest
    :set_up => {
      setup = Setup {
        paper: try one_of(Paper.all, first),
        is_bound: second % 3 != 0,
        spine_mm: second % 21,
        bleed_mm: first % 7,
      }

      :set_up(seen.settings(), Settings { title: "Album {second}", setup })
    }
  }
}
