// Finds out which clock each span is on. From here on, a clock is known by its number.
import ./span { Problem, Span, max_clocks }
import ./tree { Tree }

pub type Clocks {
  // The named clocks are numbered in order of first mention. A root that names none has the next
  // number, and no name.
  pub readonly names: List<Text>,
  // The number of each span's clock.
  pub readonly numbers: List<Size>,
}

pub fn names_a_clock(spans: [Span]) -> Bool { spans.any(span => span.clock is not none) }

pub fn Clocks.new(spans: [Span], tree: Tree) -> Clocks fails Problem {
  proved require tree.parents.size == spans.size

  var names = List<Text>(), named = Map<Str, Size>()
  for span in spans {
    if span.clock is some(name) and not named.has(name) {
      if names.size == max_clocks { fail Problem.too_many_clocks(span.id) }
      named[name] = names.size
      names.push(name)
    }
  }

  var numbers = List<Size>.filled(spans.size, names.size)
  for at in tree.parents_first() {
    if spans[at].clock is some(name) {
      numbers[at] = named[name]
    } else if tree.parents[at] is some(parent) {
      numbers[at] = numbers[parent]
    }
  }

  Clocks { names, numbers }
}
