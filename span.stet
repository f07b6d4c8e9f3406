// What a caller passes in, and the ways in which it can be refused.

// One recorded operation. Times are in any one unit, such as nanoseconds since 1970.
pub data Span {
  id: Text,
  // The id of the span that started this one. Only the root has none.
  parent: Text? = none,
  start: Int,
  end: Int,
  // False if the parent carried on without waiting for this span to finish.
  is_awaited: Bool = true,
  // The clock that recorded its times, such as a host's name. Names are compared exactly. Once any
  // span names one, a span that doesn't is on its parent's.
  clock: Text? = none,
}

// The most clocks that one trace may name.
pub const max_clocks = 1000

// Why a trace was refused. A case that holds text names the span at fault, by its id.
pub type Problem =
  | no_root
  | second_root(Text)
  | duplicate_id(Text)
  | unknown_parent(Text)
  | own_ancestor(Text)
  | ends_before_start(Text)
  | out_of_range(Text)
  | too_many_clocks(Text)

Problem is Shown {
  fn text(self) -> Text {
    match self {
      :no_root => "the trace has no root, which is a span without a parent"
      :second_root(id) => "span {id} has no parent, but the trace already has a root"
      :duplicate_id(id) => "more than one span has the id {id}"
      :unknown_parent(id) => "the parent of span {id} isn't in the trace"
      :own_ancestor(id) => "span {id} is its own ancestor"
      :ends_before_start(id) => "span {id} ends before it starts"
      :out_of_range(id) => "span {id} has a duration, shift or corrected time that exceeds 64 bits"
      :too_many_clocks(id) => "span {id} names a new clock, but the trace already has {max_clocks}"
    }
  }
}
