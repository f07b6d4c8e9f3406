// Shows that a tree has no cycle, and that a span which is refused as its own ancestor is on one.
part of tree

proof fn ancestors_are_shallower(spans: [Span], tree: Tree, at: Int, steps: Int) {
  require are_parents(spans, tree.parents), 0 <= at < spans.size, steps >= 1
  claim if ancestor_of(spans, at, steps) is some(above) {
    0 <= above < spans.size and tree.depths[above] < tree.depths[at]
  }

  if steps > 1 { ancestors_are_shallower(spans, tree, at, steps - 1) }
}

// A climb that has visited more spans than there are has visited one twice, and has been on that
// cycle ever since.
proof fn long_climb_ends_on_cycle(
  spans: [Span],
  parents: [Size?],
  first: Size,
  climbed: [Size],
  top: Size,
) {
  require are_parents(spans, parents), is_climb(parents, first, climbed, top)
  require climbed.size == spans.size
  claim is_own_ancestor(spans, top)

  path = climbed + [top]
  if path.all_distinct(at => Int(at)) { pigeonhole_in_range(path, at => Int(at), 0, spans.size) }
  prove every later in 0..path.size {
    every earlier in 0..later {
      if path[earlier] == path[later] { is_own_ancestor(spans, top) }
    }
  } by {
    follows_path(spans, path, earlier, later - earlier)
    stays_on_cycle(spans, path, earlier, later - earlier)
  }
}

spec fn is_upward(spans: [Span], path: [Size]) -> Bool {
  every step in 1..path.size { parent_of(spans, path[step - 1]) == some(Int(path[step])) }
}

proof fn follows_path(spans: [Span], path: [Size], from: Int, steps: Int) {
  require is_upward(spans, path), 0 <= from <= from + steps < path.size
  claim ancestor_of(spans, path[from], steps) == some(Int(path[from + steps]))

  if steps > 0 { follows_path(spans, path, from, steps - 1) }
}

proof fn stays_on_cycle(spans: [Span], path: [Size], from: Int, length: Int) {
  require is_upward(spans, path), 0 <= from < path.size, length >= 1
  require ancestor_of(spans, path[from], length) == some(Int(path[from]))
  claim ancestor_of(spans, path[path.size - 1], length) == some(Int(path[path.size - 1]))
  decreases path.size - from

  if from + 1 < path.size {
    starts_from_parent(spans, path[from], path[from + 1], length)
    stays_on_cycle(spans, path, from + 1, length)
  }
}

proof fn starts_from_parent(spans: [Span], at: Int, parent: Int, steps: Int) {
  require parent_of(spans, at) == some(parent), steps >= 0
  claim ancestor_of(spans, at, steps + 1) == ancestor_of(spans, parent, steps)

  if steps > 0 { starts_from_parent(spans, at, parent, steps - 1) }
}
