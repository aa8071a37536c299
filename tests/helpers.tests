// What several of the test files share.

pub type SmallCapacity = Int where 1 <= it <= 300
