// Says what makes a list of spans one tree, in terms of their ids alone. Only claims use this.
import ./span { Problem, Span }

// Returns the position of the span that this one names as its parent, if the list has it.
pub spec fn parent_of(spans: [Span], at: Int) -> Int? {
  if not 0 <= at < spans.size { return none }
  spans.find_where(other => spans[at].parent == some(other.id))
}

// Returns the span that's reached by going from child to parent this many times.
pub spec fn ancestor_of(spans: [Span], at: Int, steps: Int) -> Int? {
  if steps <= 0 { return at }
  below = ancestor_of(spans, at, steps - 1) else return none
  parent_of(spans, below)
}

pub spec fn is_own_ancestor(spans: [Span], at: Int) -> Bool {
  any steps in 1..=spans.size { ancestor_of(spans, at, steps) == some(at) }
}

// Says that the ids all differ, that there's one root, that every other span's parent is in the
// list, and that no span is its own ancestor.
pub spec fn is_one_tree(spans: [Span]) -> Bool {
  spans.all_distinct(span => span.id)
    and (any root in 0..spans.size {
      every at, span in spans { (span.parent is none) == (at == root) }
    })
    and (every at, span in spans { span.parent is none or parent_of(spans, at) is not none })
    and every at in 0..spans.size { not is_own_ancestor(spans, at) }
}

// Says that the list isn't one tree for this very reason, and that the span it names is at fault.
pub spec fn has_bad_shape(spans: [Span], problem: Problem) -> Bool {
  match problem {
    :no_root => every span in spans { span.parent is not none }
    :second_root(id) => any at, span in spans {
      span.id == id
        and span.parent is none
        and any earlier in 0..at { spans[earlier].parent is none }
    }
    :duplicate_id(id) => any at, span in spans {
      span.id == id and any earlier in 0..at { spans[earlier].id == id }
    }
    :unknown_parent(id) => any at, span in spans {
      span.id == id and span.parent is not none and parent_of(spans, at) is none
    }
    :own_ancestor(id) => any at, span in spans { span.id == id and is_own_ancestor(spans, at) }
    :ends_before_start(_) | :out_of_range(_) | :too_many_clocks(_) => false
  }
}
