// Small ranges for generated inputs, so that their values often meet.

pub type SmallWindow = Int where 1 <= it <= 8
pub type OneOfTwo = Int where 0 <= it <= 1
pub type OneOfThree = Int where 0 <= it <= 2
