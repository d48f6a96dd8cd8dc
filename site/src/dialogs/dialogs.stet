// Which dialog is open. There's never more than one.
import ../rules/changes { Change, Destination }
import ../rules/layout { Caption }
import ../session
import ./add_pictures { AddPictures }
import ./edit_caption { EditCaption }
import ./edit_picture { EditPicture }
import ./edit_setup { EditSetup }

pub type Kind =
  | add_pictures
  | setup
  | picture(id: Int)
  | new_caption(to: Destination)
  | caption(item_id: Int, caption: Caption)

var current: Kind? = none

pub fn open(kind: Kind) { @current = kind }

// Opens the dialog for an item of the open page.
pub fn open_item(id: Int) {
  item = session.page.layout.items.first_where(it => it.id == id) else return
  match item.content {
    :picture(picture_id) => open(:picture(picture_id))
    :caption(caption) => open(:caption(id, caption))
  }
}

fn close() { @current = none }

// Otherwise the dialog would come back, for the next picture to be given that id.
task close_once_picture_goes {
  run while @current is some(:picture(id)) and session.album.picture(id) is none

  close()
}

fn finish(change: Change) {
  if session.apply(change) { close() }
}

pub view OpenDialog() {
  kind = @current else return

  match kind {
    :add_pictures => <AddPictures on.close={close()}/>
    :setup => <EditSetup album={session.album} on.close={close()}/>
    :new_caption(to) => <EditCaption
      caption={Caption { text: "" }}
      on.save={finish(:add_item(:caption(value), to))}
      on.close={close()}
    />
    :caption(id, caption) => <EditCaption
      caption={caption}
      on.save={finish(:rewrite_caption(id, caption, value))}
      on.close={close()}
    />
    :picture(id) => if session.album.picture(id) is some(picture) {
      <EditPicture key={id} picture={picture} on.close={close()}/>
    }
  }
}
