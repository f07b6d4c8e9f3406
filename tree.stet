// Links a list of spans, in any order, into a tree. From here on, a span is known by its position
// in that list. Nothing recurses, so a tree can be as deep as it is large.
part proofs/cycles

import ./shape { ancestor_of, has_bad_shape, is_one_tree, is_own_ancestor, parent_of }
import ./span { Problem, Span }

pub type Tree {
  pub readonly root: Size,
  pub readonly parents: List<Size?>,
  pub readonly depths: List<Int>,
}
  claim @root < @parents.size and @depths.size == @parents.size
  claim every depth in @depths { 0 <= depth < @depths.size }
  claim every at, parent in @parents { (parent is none) == (at == @root) }
  claim every at, parent in @parents {
    if parent is some(above) { above < @parents.size and @depths[above] < @depths[at] }
  }

// Says that `parent` is the position of the span that `span` names as its parent.
pub spec fn is_parent(spans: [Span], span: Span, parent: Size?) -> Bool {
  if parent is some(at) {
    at < spans.size and span.parent == some(spans[at].id)
  } else {
    span.parent is none
  }
}

pub fn Tree.new(spans: [Span]) -> Tree fails Problem {
  claim if succeeds { result.parents.size == spans.size }
  claim if succeeds {
    every at, span in spans { is_parent(spans, span, result.parents[at]) }
  }

  claim succeeds == is_one_tree(spans)
  claim if fails problem { has_bad_shape(spans, problem) }

  parents = find_parents(spans)
  root = find_root(spans)
  tree = Tree { root, parents, depths: find_depths(spans, parents) }
  prove every at in 0..spans.size { not is_own_ancestor(spans, at) } by {
    prove every steps in 1..=spans.size { ancestor_of(spans, at, steps) != some(at) } by {
      ancestors_are_shallower(spans, tree, at, steps)
    }
  }

  tree
}

// Says that these are the positions of the parents that the spans name.
spec fn are_parents(spans: [Span], parents: [Size?]) -> Bool {
  spans.size == parents.size and every at, parent in parents {
    if parent is some(above) {
      above < parents.size and parent_of(spans, at) == some(Int(above))
    } else {
      parent_of(spans, at) is none
    }
  }
}

// Returns every position, with each parent somewhere before its children.
pub fn Tree.parents_first(self) -> List<Size> {
  claim every at in result { at < @parents.size }
  claim every at in 0..@parents.size { result.has(at) }
  claim every step, at in result {
    if @parents[at] is some(parent) {
      any earlier in 0..step { result[earlier] == parent }
    }
  }

  claim every later in 0..result.size {
    every earlier in 0..=later { @parents[result[earlier]] != some(result[later]) }
  }

  var order: List<Size> = List.filled_by(@parents.size, at => at)
  order.sort_by_int(at => @depths[at])
  prove every at in 0..@parents.size { order.has(at) }
  prove every step, at in order {
    if @parents[at] is some(parent) {
      any earlier in 0..step { order[earlier] == parent }
    }
  } by {
    if @parents[at] is some(parent) { comes_earlier(order, @depths, parent, step) }
  }

  order
}

proof fn comes_earlier(order: [Size], depths: [Int], shallower: Size, step: Int) {
  require every at in order { at < depths.size }
  require order.sorted((a, b) => depths[a] < depths[b])
  require order.has(shallower), 0 <= step < order.size, depths[shallower] < depths[order[step]]
  claim any earlier in 0..step { order[earlier] == shallower }
}

fn find_parents(spans: [Span]) -> List<Size?> fails Problem {
  claim if succeeds { result.size == spans.size }
  claim if succeeds {
    every at, span in spans { is_parent(spans, span, result[at]) }
  }

  claim if succeeds {
    spans.all_distinct(span => span.id) and are_parents(spans, result)
  }

  claim if fails problem { has_bad_shape(spans, problem) }

  var positions = Map<Str, Size>()
  for at, span in spans {
    invariant every id, position in positions { position < at and spans[position].id == id }
    invariant every earlier in 0..at { positions.get(spans[earlier].id) == some(earlier) }

    if positions.has(span.id) { fail Problem.duplicate_id(span.id) }
    positions[span.id] = at
  }

  var parents = List<Size?>()
  for span in spans {
    if span.parent is some(id) {
      parents.push(positions.get(id) else fail Problem.unknown_parent(span.id))
    } else {
      parents.push(none)
    }
  }

  parents
}

fn find_root(spans: [Span]) -> Size fails Problem {
  claim if succeeds { result < spans.size }
  claim if succeeds {
    every at, span in spans { (span.parent is none) == (at == result) }
  }

  claim if fails problem { has_bad_shape(spans, problem) }

  root = spans.find_where(span => span.parent is none) else fail Problem.no_root
  if spans[root + 1..].first_where(span => span.parent is none) is some(other) {
    fail Problem.second_root(other.id)
  }

  root
}

// Says that each depth that's known is one more than the parent's, which is known too. No depth
// is more than the number that are known, so adding one can't overflow.
spec fn are_consistent(parents: [Size?], depths: [Int?]) -> Bool {
  depths.size == parents.size
    and (every known in depths {
      if known is some(depth) { 0 <= depth < depths.count(other => other is not none) }
    })
    and every at, parent in parents {
      if parent is some(above) {
        above < parents.size
          and if depths[at] is some(depth) {
            depths[above] is some(above_depth) and depth == above_depth + 1
          }
      }
    }
}

fn find_depths(spans: [Span], parents: [Size?]) -> List<Int> fails Problem {
  proved require are_parents(spans, parents)
  claim if fails problem { has_bad_shape(spans, problem) }
  claim if succeeds {
    result.size == parents.size and every depth in result { 0 <= depth < result.size }
  }

  claim if succeeds {
    every at, parent in parents {
      if parent is some(above) { result[above] < result[at] }
    }
  }

  var depths = List<Int?>.filled(parents.size, none)
  for first in 0..parents.size {
    // The depths that are known agree with one another, and include all before `first`.
    invariant are_consistent(parents, depths)
    invariant every at in 0..first { depths[at] is not none }

    fill_depth(spans, parents, first, edit depths)
  }

  depths.map(depth => depth else panic("every depth has been filled in"))
}

// Climbs from `first` to the nearest span whose depth is known, and fills in the depths on the way
// back down, so that no span is climbed through again.
fn fill_depth(spans: [Span], parents: [Size?], first: Size, edit depths: [Int?]) fails Problem {
  proved require first < spans.size and are_parents(spans, parents)
  proved require are_consistent(parents, depths)
  claim if fails problem { has_bad_shape(spans, problem) }
  claim if succeeds {
    are_consistent(parents, depths) and depths[first] is not none
  }

  claim every at, depth in old depths {
    if depth is not none { depths[at] is not none }
  }

  var climbed = List<Size>(), at = first
  while depths[at] is none and parents[at] is some(parent) {
    invariant is_climb(parents, first, climbed, at) and climbed.size <= parents.size
    decreases parents.size - climbed.size

    // A climb that's longer than the list is going around a cycle.
    if climbed.size == parents.size {
      proof long_climb_ends_on_cycle(spans, parents, first, climbed, at)
      fail Problem.own_ancestor(spans[at].id)
    }

    climbed.push(at)
    at = parent
  }

  var depth = depths[at] else 0
  depths[at] = depth
  while climbed.pop() is some(below) {
    invariant is_climb(parents, first, climbed, at)
    invariant are_consistent(parents, depths) and depths[at] == some(depth)

    depth += 1
    depths[below] = depth
    at = below
  }
}

// Says that going from child to parent leads from `first`, through `climbed`, to `top`.
spec fn is_climb(parents: [Size?], first: Size, climbed: [Size], top: Size) -> Bool {
  top < parents.size
    and (every at in climbed { at < parents.size })
    and (every step in 1..climbed.size { parents[climbed[step - 1]] == some(climbed[step]) })
    and if climbed.size == 0 {
      top == first
    } else {
      climbed[0] == first and parents[climbed[climbed.size - 1]] == some(top)
    }
}
