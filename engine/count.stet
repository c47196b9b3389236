// The size of something that can't be empty, such as a matrix, a model's layers or a window.

// It has 32 bits because a weights file stores a model's sizes in that many.
pub type Count = Int where 1 <= it <= 0xffff_ffff
