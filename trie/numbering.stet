// Gives each key a small number, which it keeps until it's removed. The number then goes to a later
// key, so lists that are indexed by it only grow with the most keys that were held at once.

pub type Numbering<K: Key + Copy + Owned> {
  numbers: Map<K, Size> = Map(),
  positions: List<Size> = [],  // Where each number is in the map, while it's in use.
  free: List<Size> = [],
}

pub fn Numbering.new() -> Numbering<K> { Numbering {} }

pub fn Numbering.count(self) -> Size { @numbers.size }

// Every number that was ever given is below this.
pub fn Numbering.limit(self) -> Size { @positions.size }

pub fn Numbering.has(self, number: Int) -> Bool {
  at = @positions.get(number) else return false
  at < @numbers.size and @numbers.value_at(at) == number
}

pub fn Numbering.find(self, key: K) -> Size? { try @numbers.get(key) }

pub fn Numbering.key(self, number: Int) -> read K {
  proved require @has(number)

  @numbers.key_at(@positions[number])
}

// Adds a key that has no number, and returns the one that it gets.
pub fn Numbering.add(edit self, key: K) -> Size {
  proved require @find(key) is none

  number: Size = @free.pop() else @positions.size
  if number == @positions.size { @positions.push(0) }
  @positions[number] = @numbers.size
  @numbers[key] = number
  number
}

pub fn Numbering.remove(edit self, number: Size) {
  proved require @has(number)

  // The map moves its last entry into the gap.
  at = @positions[number]
  @numbers.swap_remove(@numbers.key_at(at))
  if at < @numbers.size { @positions[@numbers.value_at(at)] = at }
  @free.push(number)
}
