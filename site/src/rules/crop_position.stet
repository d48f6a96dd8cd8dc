// Where the family has asked for a crop to sit in its picture.

// How much of what's cropped away in one direction is on the left, or at the top, in percent.
pub type Step = Int where 0 <= it <= 100

// A direction that has no step is automatic.
pub data CropPosition { across: Step? = none, down: Step? = none }
