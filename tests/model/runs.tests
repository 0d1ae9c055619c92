// Compares the trie with the slow model, over generated calls and over long runs of drawn ones.

import checkpoints { Cost, Window }
import random { Rng }
import ./draws { Draw, max_size }
import ./model { Sequence }
import ./pair { Call, Pair }

// The numbers are small, so that sequences overlap and worths tie.
type Letter = u8 where it < 6
type Small = Int where 0 <= it <= 5
type Word = List<Letter> where it.size <= 5

type SmallCall =
  | record(Word, [Small; 5], Small)
  | offer(Word, Small, Bool)
  | set_pinned(Word, Bool)
  | remove(Word)
  | set_budget(Small)

fn steps_of(word: Word) -> Sequence { word.map(letter => u8(letter)) }

fn SmallCall.widened(self) -> Call {
  match self {
    :record(word, costs, requests) =>
      :record(steps_of(word), costs[..word.size].map(cost => Cost(cost)), requests)
    :offer(word, size, is_pinned) => :offer(steps_of(word), size, is_pinned)
    :set_pinned(word, is_pinned) => :set_pinned(steps_of(word), is_pinned)
    :remove(word) => :remove(steps_of(word))
    :set_budget(size) => :set_budget(size)
  }
}

fn compare(budget: Size, calls: [SmallCall], window: Window? = none) {
  var pair = Pair.new(budget, window)
  for call in calls { pair.make(call.widened()) }
}

test "any calls agree with the model" (budget: Small, calls: List<SmallCall>) {
  compare(budget, calls)
}

test "any calls agree with the model, with a window" (
  budget: Small,
  window: Small,
  calls: List<SmallCall>,
) {
  compare(budget, calls, window + 1)
}

// Generated lists seldom fill the trie, so the runs below are long. Each round makes the calls of
// each draw in turn.
fn play(take pair: Pair, edit rng: Rng, rounds: Int, draws: [Draw]) {
  for _ in 0..rounds {
    for draw in draws {
      for call in draw.calls(edit rng, pair.model) { pair.make(call) }
    }
  }
}

test "long and crowded runs agree with the model" {
  var rng = random.new(each(0..20))
  (letters, longest) = each((2, 5), (3, 4), (6, 2))
  pair = Pair.new(5 + rng.below(25))
  play(pair, edit rng, 200, [:short_words(letters, longest)])
}

test "long and crowded runs agree with the model, with a window" {
  var rng = random.new(each(0..8))
  pair = Pair.new(3 + rng.below(15), each(1, 2, 5, 30))
  play(pair, edit rng, 300, [:near_recent(each(2, 6))])
}

test "long sequences with numbers near the limits agree with the model" {
  var rng = random.new(each(0..12))
  var pair = Pair.new(max_size - rng.below(2))

  // A call counts at most 2^56 requests, so it takes 128 to reach the limit.
  for _ in 0..each(0, 122) { pair.make(:record([0, 1, 2], [1, 1, 1], max_size)) }
  play(pair, edit rng, 100, [:near_limits])
}

test "numbers near the limits agree with the model, with a window" {
  var rng = random.new(each(0..6))
  play(Pair.new(max_size, each(1, 3, max_size - 1, max_size)), edit rng, 100, [:near_limits])
}

// The runs above seldom take several siblings away and then change something above the rest.
test "siblings that come and go agree with the model" {
  var rng = random.new(each(0..6))
  play(Pair.new(100), edit rng, 200, [:siblings])
}

test "crowded runs whose budget keeps changing agree with the model" {
  var rng = random.new(each(0..8))
  pair = Pair.new(30, each(none, some(1), some(5), some(30)))
  play(pair, edit rng, 300, [:new_budget(12, 40), :near_recent(3)])
}

test "a budget that keeps changing near the limits agrees with the model" {
  var rng = random.new(each(0..6))
  pair = Pair.new(max_size, each(none, some(3)))
  play(pair, edit rng, 100, [:new_budget(8, max_size), :near_limits])
}

// While there's room, costs change and states come and go above and beneath them. Then a budget of
// just the pinned states shows the whole order in which the rest go.
test "many changes of cost between drops agree with the model" {
  var rng = random.new(each(0..12))
  pair = Pair.new(1_000, each(none, some(3), some(30)))
  play(pair, edit rng, 300, [:squeeze(30), :near_recent(2)])
}
