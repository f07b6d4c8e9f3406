// Tells the work that the root waited for, which is the foreground, from the background. A span is
// background if it, or any span above it, wasn't awaited. The root never is.
import ./span { Span }
import ./tree { Tree }

// Says that every span on the way down from the root to this one was awaited.
pub spec fn is_foreground(spans: [Span], tree: Tree, at: Int) -> Bool {
  decreases tree.depths.get(at) else 0

  if not (0 <= at < spans.size and at < tree.parents.size) { return false }
  parent = tree.parents[at] else return true
  spans[at].is_awaited and is_foreground(spans, tree, parent)
}

// Says of each span whether it's in the foreground.
pub fn find_foreground(spans: [Span], tree: Tree) -> List<Bool> {
  proved require spans.size == tree.parents.size
  claim result.size == spans.size
  claim every at in 0..spans.size { result[at] == is_foreground(spans, tree, at) }

  var foreground = List.filled(spans.size, true)
  order = tree.parents_first()
  for done, at in order {
    invariant foreground[tree.root]
    invariant every step in 0..done {
      foreground[order[step]] == is_foreground(spans, tree, order[step])
    }

    if tree.parents[at] is some(parent) {
      foreground[at] = spans[at].is_awaited and foreground[parent]
    }
  }

  foreground
}
