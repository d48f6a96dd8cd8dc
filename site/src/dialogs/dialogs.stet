// Which dialog is open. There's never more than one.
import ../session
import ./add_pictures { AddPictures }
import ./edit_picture { EditPicture }

pub type Kind = add_pictures | picture(id: Int)

var current: Kind? = none

pub fn open(kind: Kind) { @current = kind }

fn close() { @current = none }

pub view OpenDialog() {
  kind = @current else return

  match kind {
    :add_pictures => <AddPictures on.close={close()}/>
    :picture(id) => if session.album.picture(id) is some(picture) {
      <EditPicture key={id} picture={picture} on.close={close()}/>
    }
  }
}
