type Letter = a | b | c

test "sequences share the nodes of the beginning that they share" {
  var paths = Paths<Text>.new()
  _ = paths.add(["load", "blur", "crop"])
  _ = paths.add(["load", "crop"])
  expect paths.step_count() == 4
  expect paths.find([]) == root
  expect paths.find(["load", "blur"]) == 2
  expect paths.find(["crop"]) is none
}

test "just the added beginnings have nodes" (sequences: List<List<Letter>>, other: List<Letter>) {
  var paths = Paths<Letter>.new()
  for steps in sequences { _ = paths.add(steps) }

  for steps in sequences {
    for done in 0..=steps.size {
      expect paths.steps_to(try paths.find(steps[..done])) == steps[..done]
    }
  }

  was_added = other.is_empty() or sequences.any(steps => steps.first_items(other.size) == other)
  expect (paths.find(other) is not none) == was_added
}

test "a leaf that's removed leaves the rest as it was, and its number is used again" {
  var paths = Paths<Text>.new()
  [load, blur] = paths.add(["load", "blur"]) else panic("there are two steps")
  expect paths.is_leaf(blur) and not paths.is_leaf(load)
  paths.remove(blur)
  expect paths.find(["load", "blur"]) is none and not paths.has(blur)
  expect paths.find(["load"]) == load and paths.is_leaf(load)

  paths.remove(load)
  expect paths.add(["crop", "crop"]).sorted() == [load, blur] and paths.find(["load"]) is none
}

test "a step is stored until the last edge that has it is removed" {
  var paths = Paths<Text>.new()
  first = paths.add(["blur"])[0]
  second = paths.add(["load", "blur"])[1]
  paths.remove(first)
  expect paths.steps_to(second) == ["load", "blur"]
  paths.remove(second)
  expect paths.steps.count() == 1
}
