// A picture's name, on as many lines as it needs.
import ../rules/names { shown_name }

pub view PictureName(name: Str) {
  <bdi class="picture-name">{shown_name(name)}</bdi>
}
