test "worths that differ in their last digits are told apart" {
  size = 1 << 56
  whole = each(i128(1), i128(1) << 69)
  lower = Candidate { node: 1, rework: whole * size + 1, size, arrival: 0 }
  higher = Candidate { node: 2, rework: whole * (size - 1) + 1, size: size - 1, arrival: 1 }
  expect goes_before(lower, higher) and not goes_before(higher, lower)
}

test "in a tie the newer state goes first" {
  // Neither rework is large, or one is, or both are.
  rework = each(i128(1), small_rework - 1, i128(1) << 124)
  older = Candidate { node: 1, rework: 2 * rework, size: 6, arrival: 0 }
  newer = Candidate { node: 2, rework, size: 3, arrival: 1 }
  expect goes_before(newer, older) and not goes_before(older, newer)
}

test "in a tie the state that was requested longer ago goes first, even if it's the older" {
  rework = each(i128(0), i128(1), i128(1) << 124)
  stale = Candidate { node: 1, rework: 2 * rework, size: 6, last_request: each(0, 1), arrival: 0 }
  fresh = Candidate { node: 2, rework, size: 3, last_request: 2, arrival: 1 }
  expect goes_before(stale, fresh) and not goes_before(fresh, stale)
}

type FewNodes = Int where 0 <= it < 20
type Change = set(FewNodes, u8) | remove(FewNodes)

test "states leave in order, however they were changed" (start: List<u8>, changes: List<Change>) {
  var ranking = Ranking.new(), reworks = Map<Int, u8>()
  for node, rework in start {
    ranking.add(Candidate { node, rework, size: 1, arrival: u64(node) })
    reworks[node] = rework
  }

  for change in changes {
    match change {
      :set(node, rework) => {
        ranking.set_rework(node, rework)
        if reworks.has(node) { reworks[node] = rework }
      }
      :remove(node) => {
        ranking.remove(node)
        reworks.swap_remove(node)
      }
    }
  }

  for entry in reworks.entry_list().sorted_by(entry => (entry.value, -entry.key)) {
    expect ranking.first()?.node == entry.key
    ranking.remove(entry.key)
  }

  expect ranking.first() is none
}
