// Where the family has asked for a crop to sit in its picture.

pub table Direction | label: Str {
  across            | "Across"
  down              | "Down"
}

// How much of what's cropped away in one direction is on the left, or at the top, in percent.
pub type Step = Int where 0 <= it <= 100

// A direction that has no step is automatic.
pub data CropPosition { across: Step? = none, down: Step? = none }

pub fn CropPosition.step(self, direction: Direction) -> Step? {
  if direction == :across { @across } else { @down }
}

pub fn CropPosition.with_step(self, direction: Direction, step: Step) -> CropPosition {
  match direction {
    :across => CropPosition { ..self, across: step }
    :down => CropPosition { ..self, down: step }
  }
}
