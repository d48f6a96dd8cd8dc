// Which dialog is open. There's never more than one.
import ./add_pictures { AddPictures }

pub type Kind = | add_pictures

var current: Kind? = none

pub fn open(kind: Kind) { @current = kind }

fn close() { @current = none }

pub view OpenDialog() {
  kind = @current else return

  match kind {
    :add_pictures => <AddPictures on.close={close()}/>
  }
}
