import checkpoints { Window }
import system { FakeLog, FakeStdout }

test "the example prints what its comments say" {
  var stdout = FakeStdout.new()
  code = with Console = edit stdout, Log = FakeLog.new() { main() }
  expect code == 0
  expect stdout.out.utf8_lossy().trim() == """
    write 1.raw
    write 2.raw
    delete 1.raw
    from 2.raw
    run sharpen
    delete 2.raw
    """
}

test "two images share a first step just if they're the same" (a: List<u8>, b: List<u8>) {
  expect (decode_step(a) == decode_step(b)) == (a == b)
  expect decode_step(a + b).size == decode_step([]).size
}

// A program that follows the example, and the files that it has on its disk.
type Program { results: Results, files: Set<Text> = Set() }

fn Program.new(budget: Size, window: Window?) -> Program {
  Program { results: Results { trie: Trie.new(budget, window) } }
}

// Keeps a run's result, and returns the files that were deleted. No file may be overwritten.
fn Program.keep(edit self, beginning: [Text], costs: [Cost], size: Size = 1) -> List<Text> {
  var stdout = FakeStdout.new(), deleted = List<Text>()
  with Console = edit stdout { @results.keep(beginning, costs, size) }
  for line in stdout.out.utf8_lossy().lines() {
    match line.cut(' ') {
      ("write", some(file)) => expect @files.add(file)
      ("delete", some(file)) => {
        expect @files.swap_remove(file)
        deleted.push(file)
      }
      else => panic("it only prints what it writes and deletes")
    }
  }

  deleted
}

test "of two overlapping runs, the first one's file is held and no other is left" {
  var program = Program.new(100, window: 50)
  steps: List<Text> = ["decode", "denoise"]
  for _ in 0..2 { program.results.trie.record(steps, [4, 30]) }
  _ = program.keep(steps, [4, 30], 60)
  [first] = program.files.keys() else panic("the first run's file is kept")
  _ = program.keep(steps, [4, 30], 60)
  expect program.results.trie.lookup(steps).state == first and program.files.keys() == [first]
  expect program.results.trie.request_count(steps) == 2
}

test "a slow run's costly result pushes out a state that spares nothing" {
  var program = Program.new(100, window: 50)
  program.results.trie.record(["train"], [1_000_000])
  for run in 1..=200 {
    program.results.trie.record(["run {run}"], [1])
    _ = program.keep(["run {run}"], [1])
  }

  stalest =
    copy program.results.trie.lookup(["run 101"]).state else panic("the latest 100 are held")
  expect program.keep(["train"], [1_000_000]) == [stalest]
  expect program.results.trie.request_count(["train"]) == 1
  expect program.results.trie.checkpoint(["train"])?.rework == 1_000_000
}

test "a slow run doesn't put old costs back" {
  var program = Program.new(100, window: each(1, 50))
  steps: List<Text> = ["load", "train"]
  program.results.trie.record(steps, [4, 1_000])
  program.results.trie.record(["load", "peek"], [400, 1])
  _ = program.keep(steps, [4, 1_000])
  expect program.results.trie.known_costs(steps) == [400, 1_000]
  expect program.results.trie.request_count(steps) == 1
  expect program.results.trie.checkpoint(steps)?.rework == 1_400
}

// There are few steps and small numbers, so that runs overlap, fade and push each other out.
type Small = Int where 0 <= it <= 4
type Run = List<(Bool, Small)> where it.size <= 3
type Event = start(Run) | finish_step(Small, Small, Small)

fn steps_of(run: [(Bool, Small)]) -> List<Text> {
  run.map(((is_blur, _)) => if is_blur { "blur" } else { "crop" })
}

fn costs_of(run: [(Bool, Small)]) -> List<Cost> { run.map(((_, cost)) => Cost(cost)) }

// Has runs start and finish their steps in any order. `check` gets the program from before and
// after each result is kept, and the part of the run that led to that.
fn play(
  budget: Size,
  window: Small,
  events: [Event],
  check: fn(Program, Program, [(Bool, Small)]),
) {
  var program = Program.new(budget, Window.of(window)), runs = List<Run>()
  for event in events {
    match event {
      :start(run) => {
        program.results.trie.record(steps_of(run), costs_of(run))
        runs.push(run)
      }
      :finish_step(age, done, size) => if runs.last_items(age + 1).first() is some(run) {
        before = copy program
        finished = run.first_items(done)
        _ = program.keep(steps_of(finished), costs_of(finished), size)
        check(before, program, finished)
      }
    }
  }
}

test "the files that are left are just those that are held, each for one beginning" (
  budget: Small,
  window: Small,
  events: List<Event>,
) {
  play(budget, window, events, (_, after, _) => {
    held = after.results.trie.saved_beginnings()
      .filter_map(steps => copy after.results.trie.lookup(steps).state)
    expect held.sorted() == after.files.keys().sorted()
  })
}

test "a result is kept with its run's costs for just the steps that were forgotten" (
  budget: Small,
  window: Small,
  events: List<Event>,
) {
  play(budget, window, events, (before, after, run) => {
    latest = before.results.trie.known_costs(steps_of(run))
    costs = after.results.trie.known_costs(steps_of(run))
    expect costs.size == run.size
    for at, cost in costs { expect cost == (latest.get(at) else run[at].1) }
  })
}

test "a request is counted again just if none counts" (
  budget: Small,
  window: Small,
  events: List<Event>,
) {
  play(budget, window, events, (before, after, run) => {
    expect after.results.trie.request_count(steps_of(run))
      == max(before.results.trie.request_count(steps_of(run)), 1)
    if before.results.trie.request_count(steps_of(run)) > 0 {
      beginnings: List<List<Text>> = [[], ["blur"], ["crop"]]
      for steps in beginnings {
        expect after.results.trie.request_count(steps) == before.results.trie.request_count(steps)
      }
    }
  })
}
