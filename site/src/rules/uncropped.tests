import ./layout { Item }
import ./phrases { size_in_mm }

test "three squares in two columns are one large print beside two small ones" {
  items = List.filled_by(3, id => Item { id, content: :picture(id) })
  layout = fitted(Layout { items, cuts: grid(3, 2, :side_by_side) }, [1.0; 3], Setup {})

  // With the gap of 4, they're 269 mm across, and the small ones are as high as the large one.
  expect layout.cells(Setup {}).map(size_in_mm)
    == ["178.0 × 178.0 mm", "87.0 × 87.0 mm", "87.0 × 87.0 mm"]
}
