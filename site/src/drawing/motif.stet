// Chooses what a placeholder shows, from the words in its picture's name.
import unicode

pub type Terrain = sea | peaks | hills | roofs

// The first row that has one of the name's words wins.
pub table Scene | terrain: Terrain | words: Str {
  sepia         | :hills           | "old scan grandma grandpa"
  dusk          | :sea             | "sunset dusk evening"
  night         | :peaks           | "night stars camp camping"
  snow          | :peaks           | "snow ski winter christmas"
  party         | :hills           | "party birthday cake wedding"
  shore         | :sea             | "beach sea bay lake swim ferry sand lighthouse"
  highland      | :peaks           | "mountain mountains summit hike ridge"
  town          | :roofs           | "town city street market harbor home"
  meadow        | :hills           | "picnic park garden meadow farm"
}

pub table Subject | words: Str {
  dog             | "dog puppy"
  cake            | "cake"
  boat            | "boat boats ferry sail sailing"
  tent            | "tent camp camping"
  lighthouse      | "lighthouse"
  people          | ""
}

// `variety` differs from name to name, so that two pictures of one scene can be told apart.
pub data Motif { scene: Scene, subject: Subject, variety: Int }

pub fn Motif.new(name: Str) -> Motif {
  var variety = 0
  for byte in name.bytes { variety = (variety * 31 + byte) % 10_007 }
  plain =
    unicode.lower(name).replace("_", " ").replace("-", " ").replace(".", " ").replace(",", " ")
  scene = Scene.all.first_where(it => share_a_word(it.words, plain))
  subject = Subject.all.first_where(it => share_a_word(it.words, plain))
  Motif {
    scene: scene else Scene.all[variety % Scene.all.size],
    subject: subject else :people,
    variety,
  }
}

fn share_a_word(a: Str, b: Str) -> Bool { a.words().list().any(word => b.words().list().has(word)) }

expect Motif("Dog_at_the_BEACH.jpg") is Motif { scene: :shore, subject: :dog, .. }
expect Motif("Hotdog").subject == :people
expect Motif("IMG_0001").scene != Motif("IMG_0002").scene
