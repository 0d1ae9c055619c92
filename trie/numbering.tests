type FewKeys = Int where 0 <= it < 8

test "a key keeps its number until it's removed, and numbers are used again" (keys: List<FewKeys>) {
  var numbering = Numbering<Int>.new(), given = Map<Int, Size>(), most = 0
  for key in keys {
    if given.swap_remove(key) is some(number) {
      numbering.remove(number)
      expect numbering.find(key) is none and not numbering.has(number)
    } else {
      given[key] = numbering.add(key)
    }

    most = max(most, given.size)
    expect numbering.count() == given.size and numbering.limit() == most
    for held, number in given {
      expect numbering.find(held) == number and numbering.has(number)
      expect numbering.key(number) == held
    }
  }
}
