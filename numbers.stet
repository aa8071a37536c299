// The numbers that the whole package shares.

// How many slots a buffer has. The upper limit is the most items that a List can hold.
pub type Capacity = Int where 1 <= it <= 1 << 48

// Which slot of a buffer, starting from 0.
pub type Slot = Int where 0 <= it < 1 << 48

// How many items have arrived, whether or not they were kept.
pub type Count = Int where 0 <= it

// How many items arrived before this one. It leaves room for the count that includes the item.
pub type Position = Int where 0 <= it < Int.max_value()
