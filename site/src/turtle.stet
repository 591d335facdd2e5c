// A turtle, in the whole numbers that the rules work with. Lengths are in centimeters.

pub type Positive = Int where it >= 1

pub type Breed = box | pancake | dome | snapper

// `size` and `half_flat` are both measured from the turtle's middle: the first to the rim of its
// shell, and the second to the end of the flat part on top, which has to fit on that shell.
pub data Turtle { breed: Breed = :box, size: Positive, half_flat: Positive, weight: Positive }
  where half_flat <= size

// A turtle whose middle is at `x`. The void lies toward larger x.
pub data Placed { turtle: Turtle, x: Int }

// How far ahead of its middle a turtle can bite.
pub fn Turtle.mouth(self) -> Int { @size * 3 / 2 }
