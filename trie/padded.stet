// A list of numbers that reads as 0 past its end, so it only takes room as far as it was written.

pub type Padded<N: Addable> { items: List<N> = [] }

pub fn Padded.new() -> Padded<N> { Padded {} }

pub fn Padded.get(self, at: Size) -> N {
  if at < @items.size { @items[at] } else { 0 }
}

// Returns an item to change, once the list has grown to have it.
pub fn Padded.slot(edit self, at: Size) -> edit N {
  if at >= @items.size { @items.grow_to(at + 1, 0) }
  @items[at]
}

// Sets an item to 0, which never takes more room.
pub fn Padded.clear(edit self, at: Size) {
  if at < @items.size { @items[at] = 0 }
}
