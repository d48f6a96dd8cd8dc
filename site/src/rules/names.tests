expect shown_name("") == ""
expect shown_name("a".repeat(60)) == "a".repeat(60)
expect shown_name("a".repeat(30) + "b".repeat(31)) == "a".repeat(29) + "…" + "b".repeat(30)

// Each of these is one character: an accented letter, a Thai and a Korean syllable, a family, two
// flags and a thumb with a skin tone.
const characters: List<Text> = [
  "a", " ", "e\u{301}", "\u{e19}\u{e49}\u{e33}", "\u{1112}\u{1161}\u{11ab}",
  "👩\u{200d}👩\u{200d}👧", "🇳🇴", "🇸🇪", "👍🏽",
]

test "a name is whole up to 60 characters, and then keeps its first 29 and last 30" (
  picks: List<u8>,
  length: u8,
) {
  parts = List.filled_by(length, index => {
    characters[(picks.get(index % (picks.size + 1)) else length) % characters.size]
  })

  kept = if length <= 60 {
    parts.join("")
  } else {
    "{parts[..29].join("")}…{parts[length - 30..].join("")}"
  }

  expect shown_name(parts.join("")) == kept
}
