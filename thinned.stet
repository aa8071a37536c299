// A fixed-size buffer that keeps a well-spread selection from an endless stream. It stores no
// positions or timestamps, since it can work out each slot's position from the count of items.

pub module

import ./layout
import ./numbers

pub type Capacity = numbers.Capacity
pub type Count = numbers.Count
pub type Position = numbers.Position
pub type Slot = numbers.Slot
pub type Spacing = layout.Spacing
pub type Layout = layout.Layout
