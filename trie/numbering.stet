// Gives each key a small number, which it keeps until it's removed. The number then goes to a later
// key, so lists that are indexed by it only grow with the most keys that were held at once.

// A key's number starts as its position in the set. A removal moves a key, and these lists then say
// where each number went. Past their end, numbers and positions are the same, so they cost nothing
// until there's a removal. The numbers that are free are at the positions after the last key.
pub type Numbering<K: Key + Copy + Owned> {
  keys: Set<K> = Set(),
  numbers: List<Size> = [],
  positions: List<Size> = [],
}
  claim @numbers.size == @positions.size
  claim every at, number in @numbers { number < @positions.size and @positions[number] == at }
  claim every number, at in @positions { at < @numbers.size and @numbers[at] == number }

pub fn Numbering.new() -> Numbering<K> {
  claim result.count() == 0 and result.limit() == 0
  claim every number: Size { result.get(number) is none }

  Numbering {}
}

pub fn Numbering.count(self) -> Size { @keys.size }

// Every number that was ever given is below this.
pub fn Numbering.limit(self) -> Size { max(@keys.size, @numbers.size) }

pub fn Numbering.has(self, number: Size) -> Bool { @position_of(number) < @keys.size }

pub inline fn Numbering.find(self, key: K) -> Size? { @number_at(try @keys.position(key)) }

pub fn Numbering.key(self, number: Size) -> read K {
  proved require @has(number)

  @keys.key_at(@position_of(number))
}

// Adds a key that has no number, and returns the one that it gets.
pub fn Numbering.add(edit self, key: K) -> Size {
  proved require @find(key) is none
  claim (old self).get(result) is none and @get(result) == key and @same_but_for(old self, result)
  claim result <= (old self).limit() and @limit() == max((old self).limit(), result + 1)
  claim @key_list() == (old self).key_list() + [key]

  @keys.add(key)
  @number_at(@keys.size - 1)
}

pub fn Numbering.remove(edit self, number: Size) {
  proved require @has(number)
  claim @get(number) is none and @same_but_for(old self, number) and @limit() == (old self).limit()
  claim @key_list() == (old self).key_list().swap_removed((old self).position_of(number))

  for at in @numbers.size..@keys.size {
    invariant @numbers.size == @positions.size == max(at, old @numbers.size)
    invariant every i in 0..@numbers.size {
      @numbers[i] == (old self).number_at(i) and @positions[i] == (old self).position_of(i)
    }

    @numbers.push(at)
    @positions.push(at)
  }

  // The set moves its last key into the gap.
  gap = @positions[number]
  @keys.swap_remove(@keys.key_at(gap))
  @positions.swap(number, @numbers[@keys.size])
  @numbers.swap(gap, @keys.size)
}

fn Numbering.number_at(self, at: Size) -> Size {
  if at < @numbers.size { @numbers[at] } else { at }
}

fn Numbering.position_of(self, number: Size) -> Size {
  if number < @positions.size { @positions[number] } else { number }
}

// The key that has a number, if any has.
pub spec fn Numbering.get(self, number: Size) -> K? {
  claim (result is not none) == @has(number)
  claim if result is some(key) {
    number < @limit() and @find(key) == number and @key_list().has(key)
  }

  if @has(number) { @key(number) } else { none }
}

pub spec fn Numbering.key_list(self) -> List<K> { @keys.keys() }

pub spec fn Numbering.same_but_for(self, before: Numbering<K>, changed: Size) -> Bool {
  every number: Size { number == changed or @get(number) == before.get(number) }
}
