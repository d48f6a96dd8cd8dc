import browser
import ./session

// Saves a file that's named after the album.
pub fn download(ending: Str, text: Str) {
  Files.download(File([text], "{session.album.title}{ending}"))
}
