// Lists what was done to the recorded times.
import ./clocks { Clocks, are_listed, first_mentions }
import ./placement { Placement }
import ./span { Span }
import ./tree { Tree }

// A span whose clock disagreed with its parent's, and what was added to its recorded times. Its
// descendants moved with it, unless they have corrections of their own.
pub data Correction { span: Size, shift: Int }

// A span that still stuck out of an ancestor, and how much of its duration was cut off.
pub data Clip { span: Size, lost: Int }

// A named clock, and what was added to the recorded times of every span that's on it.
pub data ClockShift { name: Text, shift: Int }

// Says that a span didn't move by the same amount as its parent.
pub spec fn was_corrected(tree: Tree, placements: [Placement], at: Int) -> Bool {
  0 <= at < placements.size
    and placements.size == tree.parents.size
    and tree.parents[at] is some(parent)
    and placements[at].shift != placements[parent].shift
}

// Says that each correction is listed once, in order and with its amount, and that nothing else is.
pub spec fn lists_corrections(tree: Tree, placements: [Placement], listed: [Correction]) -> Bool {
  listed.strictly_sorted((a, b) => a.span < b.span)
    and (every entry in listed {
      was_corrected(tree, placements, entry.span) and entry.shift == placements[entry.span].shift
    })
    and every at in 0..placements.size {
      if was_corrected(tree, placements, at) {
        any entry in listed { entry.span == at }
      }
    }
}

// Says that each clip is listed once, in order and with what was lost, and that nothing else is.
pub spec fn lists_clips(placements: [Placement], listed: [Clip]) -> Bool {
  listed.strictly_sorted((a, b) => a.span < b.span)
    and (every entry in listed {
      placements.get(entry.span) is some(placed)
        and placed.clipped != placed.corrected
        and placed.clipped.duration() + entry.lost == placed.corrected.duration()
    })
    and every at, placed in placements {
      if placed.clipped != placed.corrected {
        any entry in listed { entry.span == at }
      }
    }
}

// Says that each named clock is listed once, in order of first mention and with that span's shift.
pub spec fn lists_clocks(spans: [Span], placements: [Placement], listed: [ClockShift]) -> Bool {
  firsts = first_mentions(spans, spans.size)
  placements.size == spans.size and listed.size == firsts.size and every number, entry in listed {
    at = firsts[number]
    0 <= at < spans.size
      and spans[at].clock == some(entry.name)
      and placements[at].shift == entry.shift
  }
}

pub fn find_corrections(tree: Tree, placements: [Placement]) -> List<Correction> {
  proved require placements.size == tree.parents.size
  claim lists_corrections(tree, placements, result)

  var corrections = List<Correction>()
  for span, placed in placements {
    if tree.parents[span] is some(parent) and placed.shift != placements[parent].shift {
      corrections.push(Correction { span, shift: placed.shift })
    }
  }

  corrections
}

pub fn find_clips(placements: [Placement]) -> List<Clip> {
  claim lists_clips(placements, result)

  var clips = List<Clip>()
  for span, placed in placements {
    if placed.clipped != placed.corrected {
      clips.push(Clip { span, lost: placed.corrected.duration() - placed.clipped.duration() })
    }
  }

  clips
}

pub fn find_clock_shifts(
  spans: [Span],
  clocks: Clocks,
  placements: [Placement],
) -> List<ClockShift> {
  proved require placements.size == spans.size and are_listed(spans, spans.size, clocks.named)
  claim lists_clocks(spans, placements, result)

  clocks.named.map(first => ClockShift { name: first.name, shift: placements[first.span].shift })
}
