type Letter = a | b | c

test "sequences share the nodes of the beginning that they share" {
  var paths = Paths<Text>.new()
  _ = paths.add(["load", "blur", "crop"])
  _ = paths.add(["load", "crop"])
  expect paths.node_count() == 5
  expect paths.find([]) == root
  expect paths.find(["load", "blur"]) == 2
  expect paths.find(["crop"]) is none
}

test "just the added beginnings have nodes" (sequences: List<List<Letter>>, other: List<Letter>) {
  var paths = Paths<Letter>.new()
  for steps in sequences { _ = paths.add(steps) }

  for steps in sequences {
    for done in 0..=steps.size {
      expect paths.steps_to(try paths.find(steps[..done])) == steps[..done]
    }
  }

  was_added = other.is_empty() or sequences.any(steps => steps.first_items(other.size) == other)
  expect (paths.find(other) is not none) == was_added
}
