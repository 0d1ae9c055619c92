// Gives each key a small number, which it keeps until it's removed. The number then goes to a later
// key, so lists that are indexed by it only grow with the most keys that were held at once.

// A key's number starts as its position in the set. A removal moves a key, and these lists then say
// where each number went. Past their end, numbers and positions are the same, so they cost nothing
// until there's a removal. The numbers that are free are at the positions after the last key.
pub type Numbering<K: Key + Copy + Owned> {
  keys: Set<K> = Set(),
  numbers: List<Size> = [],
  positions: List<Size> = [],
}

pub fn Numbering.new() -> Numbering<K> { Numbering {} }

pub fn Numbering.count(self) -> Size { @keys.size }

// Every number that was ever given is below this.
pub fn Numbering.limit(self) -> Size { max(@keys.size, @numbers.size) }

pub fn Numbering.has(self, number: Int) -> Bool {
  number >= 0 and @position_of(number) < @keys.size
}

pub inline fn Numbering.find(self, key: K) -> Size? { @number_at(try @keys.position(key)) }

pub fn Numbering.key(self, number: Int) -> read K {
  proved require @has(number)

  @keys.key_at(@position_of(number))
}

// Adds a key that has no number, and returns the one that it gets.
pub fn Numbering.add(edit self, key: K) -> Size {
  proved require @find(key) is none

  @keys.add(key)
  @number_at(@keys.size - 1)
}

pub fn Numbering.remove(edit self, number: Size) {
  proved require @has(number)

  for at in @numbers.size..@keys.size {
    @numbers.push(at)
    @positions.push(at)
  }

  // The set moves its last key into the gap.
  gap = @positions[number]
  @keys.swap_remove(@keys.key_at(gap))
  @positions.swap(number, @numbers[@keys.size])
  @numbers.swap(gap, @keys.size)
}

fn Numbering.number_at(self, at: Size) -> Size {
  if at < @numbers.size { @numbers[at] } else { at }
}

fn Numbering.position_of(self, number: Int) -> Int {
  if number < @positions.size { @positions[number] } else { number }
}
