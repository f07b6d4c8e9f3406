// Finds out which clock each span is on. From here on, a clock is known by its number.
import ./span { Problem, Span, max_clocks }
import ./tree { Tree }

// A clock's name, and the position of the first span that has it.
pub data Mention { name: Text, span: Size }

// The most clocks that a trace can have, which is all that it may name and the unnamed one.
pub const max_clock_count = max_clocks + 1

pub type Clocks {
  // The named clocks are numbered in order of first mention.
  pub readonly named: List<Mention>,
  // The next number is for the clock of a root that names none. Otherwise no span is on it.
  pub readonly unnamed: Size,
  // How many clocks there are, including the unnamed one. This and `unnamed` are fields, since
  // calling methods for them would break an importer's release. See slow/release.sh.
  pub readonly count: Size,
  // The number of each span's clock.
  pub readonly numbers: List<Size>,
}
  claim @unnamed == @named.size and @count == @unnamed + 1 <= max_clock_count
  claim every number in @numbers { number < @count }

pub spec fn names_a_clock(spans: [Span]) -> Bool {
  any span in spans { span.clock is not none }
}

// Says that this span names a clock, and that no earlier one names the same.
pub spec fn is_first_mention(spans: [Span], at: Int) -> Bool {
  0 <= at < spans.size
    and spans[at].clock is not none
    and every earlier in 0..at { spans[earlier].clock != spans[at].clock }
}

// Returns the positions of the first mentions that come before `end`.
pub spec fn first_mentions(spans: [Span], end: Int) -> [Int] {
  range_list(0, end).filter(at => is_first_mention(spans, at))
}

pub spec fn are_few_enough(spans: [Span]) -> Bool {
  first_mentions(spans, spans.size).size <= max_clocks
}

// Says that this problem names the span that first mentions one clock too many.
pub spec fn has_too_many(spans: [Span], problem: Problem) -> Bool {
  problem is :too_many_clocks(id) and any at, span in spans {
    span.id == id and is_first_mention(spans, at) and first_mentions(spans, at).size == max_clocks
  }
}

// Says that the named clocks are listed once each, in order of first mention.
pub spec fn are_listed(spans: [Span], end: Int, named: [Mention]) -> Bool {
  firsts = first_mentions(spans, end)
  named.size == firsts.size and every number, first in named {
    first.span == firsts[number]
      and first.span < spans.size
      and spans[first.span].clock == some(first.name)
  }
}

// Says that a span's clock is the one it names, or else its parent's, or else the unnamed one.
pub spec fn is_on_its_clock(
  spans: [Span],
  tree: Tree,
  named: [Mention],
  numbers: [Size],
  at: Int,
) -> Bool {
  0 <= at < spans.size
    and spans.size == tree.parents.size == numbers.size
    and if spans[at].clock is some(name) {
      named.find_where(first => first.name == name) == some(numbers[at])
    } else if tree.parents[at] is some(parent) {
      numbers[at] == numbers[parent]
    } else {
      numbers[at] == named.size
    }
}

// Returns the shift of the span at `at`, given one for each clock.
pub spec fn shift_of(clocks: Clocks, shifts: [i128], at: Int) -> Int {
  number = clocks.numbers.get(at) else return 0
  shifts.get(number) else 0
}

pub fn Clocks.new(spans: [Span], tree: Tree) -> Clocks fails Problem {
  proved require tree.parents.size == spans.size
  claim succeeds == are_few_enough(spans)
  claim if fails problem { has_too_many(spans, problem) }
  claim if succeeds { result.named.is_empty() == not names_a_clock(spans) }
  claim if succeeds {
    result.numbers.size == spans.size and are_listed(spans, spans.size, result.named)
  }

  claim if succeeds {
    every at in 0..spans.size {
      is_on_its_clock(spans, tree, result.named, result.numbers, at)
    }
  }

  var named = List<Mention>(), by_name = Map<Str, Size>()
  for at, span in spans {
    invariant named.size <= max_clocks and are_listed(spans, at, named)
    invariant every name, number in by_name {
      named.find_where(first => first.name == name) == some(number)
    }

    invariant every first in named { first.span < at }
    invariant every earlier in 0..at {
      if spans[earlier].clock is some(name) { by_name.has(name) }
    }

    if span.clock is some(name) and not by_name.has(name) {
      prove is_first_mention(spans, at)
      proof mentions_only_grow(spans, at + 1, spans.size)
      if named.size == max_clocks { fail Problem.too_many_clocks(span.id) }
      by_name[name] = named.size
      named.push(Mention { name, span: at })
    } else {
      prove not is_first_mention(spans, at)
    }
  }

  unnamed = named.size
  count = unnamed + 1
  var numbers = List<Size>.filled(spans.size, unnamed)
  if named.is_empty() { return Clocks { named, unnamed, count, numbers } }
  order = tree.parents_first()
  for done, at in order {
    invariant every number in numbers { number < count }
    invariant spans[tree.root].clock is not none or numbers[tree.root] == unnamed
    invariant every step in 0..done { is_on_its_clock(spans, tree, named, numbers, order[step]) }

    if spans[at].clock is some(name) {
      numbers[at] = by_name[name]
    } else if tree.parents[at] is some(parent) {
      numbers[at] = numbers[parent]
    }
  }

  Clocks { named, unnamed, count, numbers }
}

proof fn mentions_only_grow(spans: [Span], end: Int, later: Int) {
  require 0 <= end <= later
  claim first_mentions(spans, end).size <= first_mentions(spans, later).size

  if end < later { mentions_only_grow(spans, end, later - 1) }
}
