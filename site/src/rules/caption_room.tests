// The offers leave room for a page's captions.
import ./briefs { Camera, any_page, brief_for, put_caption, tight }
import ./layout { Caption }
import ./planner { Brief, offers }
import ./setup { Setup }

fn expect_captions_to_fit(brief: Brief) {
  for offer in offers(brief) {
    expect offer.items.sorted_by(item => item.id) == brief.items
    for index, cell in offer.cells(brief.setup) {
      :caption(wording) = brief.pieces[offer.items[index].id] else continue
      expect wording.letter(cell).fits
    }
  }
}

test "a long caption is given room for all of its words" {
  caption = Caption { text: "We walked along the shore until the tide came in. ".repeat(6) }
  var brief = brief_for(List.filled(5, Camera.phone.picture()), setup: tight)
  put_caption(edit brief, 4, caption)
  expect_captions_to_fit(brief)
}

test "two long captions fit beside five pictures, on A5 with wide margins" {
  expect_captions_to_fit(any_page(7, 3525))
}

test "captions fit in every offer, even on crowded pages of the smallest paper" {
  set_time_limit(120s)
  for seed in 0..60 {
    brief = any_page(7 + seed % 3, seed)
    expect_captions_to_fit(Brief { ..brief, setup: Setup { ..brief.setup, paper: :a5_landscape } })
  }
}
