// The numbers that stand for beginnings.

// Stands for one beginning. Once that's removed, its number may go to another.
pub type Node = Size

// The beginning that has no steps.
pub const root: Node = 0

// The node that a path has reached after some of its steps.
pub spec fn end_of(path: [Int], done: Int) -> Int {
  if 0 < done <= path.size { path[done - 1] } else { root }
}
