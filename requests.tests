import random

fn ask(from: Size, to: Size, gap: Int) -> Request { Request { from, to, gap } }

test "a clock moves no further than it's asked to" {
  expect choose_shifts([], 2, 0) == [0, 0]
  expect choose_shifts([ask(0, 1, -5), ask(1, 0, -5)], 2, 0) == [0, 0]
  expect choose_shifts([ask(0, 1, 5), ask(1, 0, -9)], 2, 0) == [0, 5]
  expect choose_shifts([ask(0, 1, -9), ask(1, 0, 5)], 2, 0) == [0, -5]
}

test "one clock moves earlier, if that saves another from moving later" {
  expect choose_shifts([ask(0, 1, -10), ask(1, 2, 5)], 3, 0) == [0, -5, 0]
  expect choose_shifts([ask(0, 1, -3), ask(1, 2, 5)], 3, 0) == [0, -3, 2]
}

test "a request that conflicts is met as far as it can be, and later ones must respect that" {
  expect choose_shifts([ask(0, 1, 5), ask(1, 0, 0)], 2, 0) == [0, 5]
  expect choose_shifts([ask(1, 0, 0), ask(0, 1, 5)], 2, 0) == [0, 0]
  expect choose_shifts([ask(1, 0, -7), ask(0, 1, 9), ask(1, 0, -2)], 2, 0) == [0, 7]
  expect choose_shifts([ask(0, 1, 1), ask(1, 2, 1), ask(2, 0, 1), ask(0, 2, 9)], 3, 0) == [0, 1, 2]
}

// Lists every choice of shifts for three clocks, and strikes them out as the rules say.
fn shifts_by_search(requests: [Request], root: Size) -> List<i128> {
  var choices = List<List<i128>>()
  for a in -12..=12 {
    for b in -12..=12 {
      var shifts: List<i128> = [a, b]
      shifts.insert(root, 0)
      choices.push(shifts)
    }
  }

  for request in requests {
    keep_least(edit choices, shifts => request.gap - (shifts[request.to] - shifts[request.from]))
  }

  for clock in 0..3 { keep_least(edit choices, shifts => shifts[clock]) }
  for clock in 0..3 { keep_least(edit choices, shifts => -shifts[clock]) }
  [only] = choices else panic("more than one choice is left")
  only
}

// Keeps the choices whose excess is least, where anything below 0 is as good as 0.
fn keep_least(edit choices: List<List<i128>>, excess: fn([i128]) -> i128) {
  least = choices.map(shifts => excess(shifts)).min() else panic("no choice is left")
  choices.retain(shifts => excess(shifts) <= max(least, 0))
}

test "the shifts are the ones that a search of every choice finds" (seed: u64) {
  var rng = random.new(seed)
  for _ in 0..5 {
    requests =
      List.filled_by(rng.below(12), _ => ask(rng.below(3), rng.below(3), rng.between(-6, 3)))
    root = rng.below(3)
    expect choose_shifts(requests, 3, root) == shifts_by_search(requests, root)
  }
}
