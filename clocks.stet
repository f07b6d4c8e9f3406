// Finds out which clock each span is on. From here on, a clock is known by its number.
import ./span { Problem, Span, max_clocks }
import ./tree { Tree }

// A clock's name, and the position of the first span that has it.
pub data Mention { name: Text, span: Size }

pub type Clocks {
  // The named clocks are numbered in order of first mention. A root that names none has the next
  // number, and no name.
  pub readonly named: List<Mention>,
  // The number of each span's clock.
  pub readonly numbers: List<Size>,
}

pub fn Clocks.new(spans: [Span], tree: Tree) -> Clocks fails Problem {
  proved require tree.parents.size == spans.size

  var named = List<Mention>(), by_name = Map<Str, Size>()
  for at, span in spans {
    if span.clock is some(name) and not by_name.has(name) {
      if named.size == max_clocks { fail Problem.too_many_clocks(span.id) }
      by_name[name] = named.size
      named.push(Mention { name, span: at })
    }
  }

  var numbers = List<Size>.filled(spans.size, named.size)
  if named.is_empty() { return Clocks { named, numbers } }
  for at in tree.parents_first() {
    if spans[at].clock is some(name) {
      numbers[at] = by_name[name]
    } else if tree.parents[at] is some(parent) {
      numbers[at] = numbers[parent]
    }
  }

  Clocks { named, numbers }
}
