# critpath

This is a Stet package that finds out why a request or a build took as long as it did. You give it a
tree of timed, overlapping operations, which are called *spans*. It corrects their clocks, finds the
chain that determined the finish, and returns a timeline of who was responsible and each span's
share of the delay.

## Getting started
Make a program with `stet new app tool empty`. In its folder, add the package with
`stet add PATH/TO/THIS/FOLDER local/critpath`. Save this as src/main.stet, and run it with
`stet run src/main.stet`.

```stet
import local/critpath { Span }

fn main() {
  spans = [
    Span { id: "page", start: 0, end: 100 },
    Span { id: "cache", parent: "page", start: 5, end: 30 },
    Span { id: "api", parent: "page", start: 1010, end: 1090 },  // Its clock is fast.
    Span { id: "query", parent: "api", start: 1020, end: 1070 },
    Span { id: "mail", parent: "page", start: 90, end: 400, is_awaited: false },
  ]

  analysis = critpath.analyze(spans)
  for segment in analysis.timeline {
    Console.print("{segment.during.start}..{segment.during.end} {spans[segment.span].id}")
  }

  for share in analysis.ranking() { Console.print("{spans[share.span].id} took {share.time}") }
  for moved in analysis.corrections { Console.print("{spans[moved.span].id} moved {moved.shift}") }
  for clip in analysis.clips { Console.print("{spans[clip.span].id} lost {clip.lost}") }
}
```
```text
0..5 page
5..20 cache
20..30 api
30..80 query
80..100 api
query took 50
api took 30
cache took 15
page took 5
api moved -990
mail lost 300
```

The query is most to blame. The api's times were outside the page's, so it was moved inside, along
with its query. Nobody waited for the mail, so it gets no blame, and the part of it that outlasted
the page was clipped.

demo/main.stet is a longer example, which draws a chart. In this folder, build it with
`stet build demo/main.stet -o tmp/demo`, and run tmp/demo.

## What you can rely on
It's proved that `analyze` never panics, and that it only refuses a trace for a fault that the trace
really has. It's also proved that the timeline covers the root's duration exactly, that work which
wasn't awaited never gets the blame, that a correction never changes a duration, and that whatever
still sticks out is clipped and reported. [What's proved](#whats-proved) has the whole list.

Its speed, and how well it recovers the true story from skewed clocks, are
[only tested](#whats-only-tested). Times alone can't show who waited for whom, so read
[Limits](#limits) before you act on a surprising answer.

## Preparing your spans
- Give each span its own `id`, and give each but the root the id of its `parent`. Times are Ints in
  any one unit.
- Set `is_awaited` to false if the parent carried on without waiting for the span.
- If you know which host recorded each span, name it as the span's `clock`.
- Any order is accepted, but if named clocks drift, list the spans by start time. In one run, that
  left the clocks' errors spread over 3 ms, against 24 ms when the spans were listed by host.
- If a span hasn't finished, give it the time of the snapshot as its `end`, and not the largest Int.
  A span that ends there can't be moved later by even a tick, so the whole trace could be refused as
  `out_of_range`.

## Reading the result
An `Analysis` refers to each span by its position in your list, so you can keep names and other
details in a list beside it.

| `Analysis` | What it holds |
|-|-|
| `timeline` | Who was responsible for each moment of the root's duration, earliest first |
| `shares` | Each span's own time in the timeline, which leaves out its children's |
| `ranking()` | The spans that got any blame, largest first, each with its `time` and `fraction` |
| `corrections` | Each span that moved differently from its parent, with its whole `shift` |
| `clips` | Each span that was clipped, awaited or not, with the time that it `lost` |
| `placements` | Each span's `shift`, and its `corrected` and `clipped` times |
| `clocks` | Each named clock's `name` and `shift`, even if that's 0, in order of first mention |
| `parents` | Each span's parent, which is none for the root |
| `simplified(minimum)` | A copy with the slivers folded out of its timeline, shares and ranking |
| `can_be_simplified()` | True, unless you've broken the timeline by hand |

`analyze` fails with a `Problem` if the list isn't one tree (`no_root`, `second_root`,
`duplicate_id`, `unknown_parent`, `own_ancestor`), if a span `ends_before_start`, or if a duration,
shift or corrected time doesn't fit in an Int (`out_of_range`). A trace may name 1,000 clocks, and
the span that first mentions one more is refused as `too_many_clocks`. All but `no_root` hold a
span's id.

## Naming clocks
All the spans on one named clock move together, so calls to a skewed host keep their order and their
blame.

```stet
import local/critpath { Span }

fn main() {
  spans = [
    Span { id: "page", start: 0, end: 1000, clock: "web" },
    Span { id: "read", parent: "page", start: 5000, end: 5290, clock: "db" },
    Span { id: "write", parent: "page", start: 5300, end: 5890, clock: "db" },
    Span { id: "sync", parent: "write", start: 5700, end: 5890 },  // It's on its parent's clock.
  ]

  analysis = critpath.analyze(spans)
  for clock in analysis.clocks { Console.print("{clock.name} moved {clock.shift}") }
  for segment in analysis.timeline {
    Console.print("{segment.during.start}..{segment.during.end} {spans[segment.span].id}")
  }
}
```
```text
web moved 0
db moved -4890
0..110 page
110..400 read
400..410 page
410..810 write
810..1000 sync
```

## Folding slivers away
Many quick calls make a timeline that's too fine to read. `simplified(minimum)` returns another
analysis, in which each segment that's shorter than the minimum goes to the span before it, if that
span was still running, or else to its nearest ancestor that was. The minimum is in the trace's own
unit, and the original is left as it was.

```stet
import local/critpath { Span }

fn main() {
  var spans: List<Span> = [Span { id: "page", start: 0, end: 1000 }]
  for n in 0..200 {
    spans.push(Span { id: "lookup {n}", parent: "page", start: 2 * n + 1, end: 2 * n + 2 })
  }

  spans.push(Span { id: "query", parent: "page", start: 410, end: 990 })

  analysis = critpath.analyze(spans)
  simple = analysis.simplified(5)
  Console.print("{analysis.timeline.size} segments became {simple.timeline.size}")
  for segment in simple.timeline {
    Console.print("{segment.during.start}..{segment.during.end} {spans[segment.span].id}")
  }

  for share in simple.ranking() { Console.print("{spans[share.span].id} took {share.time}") }
}
```
```text
403 segments became 3
0..410 page
410..990 query
990..1000 page
query took 580
page took 420
```

## Limits
Times can't prove who waited for whom. A child that really ran alongside the next one can be blamed
if it was over half done, and skew of half a child's length or more can still hide it.

A tick of overlap can hand the blame to a sibling that ran alongside. In a root of 0..1000 with a
0..900, c 400..900 and b 900..1000, a is blamed for 0..900. If a ends at 901 instead, c has ended
nearer to b's start, so c gets 400..900, the root gets 0..400, and a gets nothing.

Skew is inferred from the times alone, so a correction is a best guess. If `corrections` names a
span on the path, its duration is right but its position may not be. Every shift is reported, but
skew that leaves a child somewhere plausible isn't noticed.

In a trace that names no clock, these cases can misplace the blame:

- **Timeouts.** An awaited child that really outlived its parent looks skewed. If it's short enough
  to fit, it's moved inside, and can take the blame for time before it really began.
- **Siblings from one skewed host.** Those that land outside their parent are each moved to its
  edge, and not as a group. They overlap there, so one can hide the others. Even a single skewed
  child can overlap a sibling in this way.
- **A skewed child that's longer than its parent,** even by a tick, looks like a timeout if it
  begins during its parent. It's clipped where it is, and its parent is blamed for the time before.
  In a root of 0..100, a child at 90..190 gets all of the blame, but one at 90..191 gets a tenth.
- **A child that fits on the wrong clock.** One that sticks out of a skewed parent, even by a tick,
  keeps its recorded times if those happen to be plausible. It's then left behind by its siblings,
  which can hide it. If a parent at 500..1500 is moved to 0..1000, its child at 500..900 moves with
  it, but one at 499..900 stays.

Unawaited work under a parent whose clock is slow moves with that parent, unless it would then begin
before it. So work that was really on the root's clock can be moved long past the end, and reported
as wholly clipped. No blame changes.

A trace that names a clock has these limits instead:

- **An unnamed span's own skew isn't corrected.** It moves with its parent, and is clipped if it
  sticks out. So name every span that another host recorded.
- **A timeout can pull its clock early.** Once any crossing in its step is implausible, an awaited
  one that really outlived its parent asks to end inside it, and everything on its clock moves too.
  In the second step, a crossing that the first has put right still counts as implausible.
- **One awaited span that begins too early can push its whole clock late,** by any amount. In a root
  of 0..1000, one at -5000..-4990 moves its host by 5000, and the host's other calls are clipped
  away with their blame. If nobody waited for it, mark it so, and it's only clipped itself.
- **List order settles conflicts.** If timeouts or drift keep the requests from all being met, the
  same spans in another order can get other shifts.

A simplified timeline can still have short segments, since nobody is blamed for a time when they
weren't running. A short gap between two long calls stays with their parent, so 200 calls of 10 each
with a tick between them keep all 400 segments. With a minimum of 5, a 0..50, b 50..53, c 53..100
still has three segments if a ended at 50, and the middle one is their parent's.

A large minimum can change who ranks first. The time of many quick calls adds up in whoever takes
it, which can be a parent that did nothing itself. To find the culprit, rank the original.

`simplified` panics if you've built or edited the analysis so that its timeline has a gap, an
overlap, an empty segment or a span with no placement, or lasts longer than an Int can hold.
`can_be_simplified()` is false in just those cases.

## Time and memory
There's no limit on size or depth. Times vary by machine, and these are the ranges that have been
measured, on one core. The memory includes the input. Simplifying two million segments takes under a
tenth of a second.

| Spans | Named clocks | Time | Memory |
|-|-|-|-|
| A million | None | 0.3 to 1 s | 330 MB |
| A million | 100 | 0.5 to 2 s | 340 MB |
| 10,000 | 1,000 | About a quarter of a second at most | |
| A million | 1,000, drifting by up to 20 parts in a million | 1 to 4 s, or 5 to 10 s if listed by host | 340 MB |
| A million | 1,000, hardly drifting, so that few calls conflict | 10 to 22 s | 410 MB |
| A million | 1,000, in the slowest shape that's known | 16 to 25 s | |

## Ruling out panics
A program that imports the package can begin with either `must only panic explicitly` or
`must not panic`. Under both, it can analyze, and simplify the result as often as it likes. A
function that's handed an analysis from elsewhere has to test `analysis.can_be_simplified()` before
it simplifies, or `require` that. Such a release proves some of the package's claims again, and may
warn of a `slow-guard`, which is one pass over the timeline.

## How it decides
1. **Correct the clocks.** If any span names one, see "With named clocks" below. Otherwise work from
   the root down. A child moves with its parent if that leaves it somewhere plausible, and otherwise
   keeps its recorded times if those are plausible. Failing both, it moves as the last column says.

   | The child | Is plausible if it | Or else moves |
   |-|-|-|
   | Was awaited, and is short enough to fit | Is inside its parent | Just far enough to be inside, from whichever of those two places is nearer |
   | Was awaited, and is longer than its parent | Begins during its parent | To its parent's start |
   | Wasn't awaited | Doesn't begin before its parent | To its parent's start |

   Work that wasn't awaited is plausible however late it begins. So it only keeps its recorded times
   if they put its start nearer to its parent than moving with its parent would.

2. **Clip** each span to what's left of its parent.
3. **Walk backward** from the root's end, on the corrected and clipped times. Let T be the moment
   that the walk has reached within a span.
   - An awaited child counts if it had finished by T. So does one that's still running at T, if
     strictly more of its time lies before T than after.
   - Of those that count, follow the one whose end is nearest to T, on either side. At equal
     distance, a finished one wins.
   - Walk that child in the same way, from its own end, and keep only the part of its timeline
     before T. The part that's left out isn't a clip. Then carry on from the child's start.
   - Time that no such child accounts for is the parent's own.

### With named clocks
Once any span names a clock, these rules replace step 1. Names are compared exactly. A span that
names none is on its parent's clock, and a root that names none has a clock of its own. Each clock
gets one shift, and the root's is 0. A *crossing* is a child on a different clock from its parent,
and only crossings decide the shifts. A span is *background* if it, or any span above it, wasn't
awaited. The root never is.

The four rules below are applied in two steps. The first takes just the crossings whose child isn't
background, and settles each clock that has any span which isn't. The second takes all the
crossings, with those clocks held where they are, and settles the other clocks.

1. If every crossing is plausible by the table above, with it and its parent as recorded, nothing
   moves. The second step goes by the recorded times too, and not by where the first put them.
2. Otherwise each crossing asks not to begin before its parent. Each awaited one also asks not to
   end after its parent, however long it is.
3. Take every request about a start, in list order, and then every request about an end, in list
   order. Meet each if those before it allow. If they don't, that child sticks out at that side by
   the least that they allow, and later requests must respect that.
4. Of the choices left, no clock moves later by more than it must. Subject to that, none moves
   earlier by more than it must.

Whatever still sticks out, at either side, is clipped and reported.

### When simplifying
1. Take the segments earliest first. One is *short* if its length in the original timeline is under
   the minimum. Any Int is accepted, and a minimum of 1 or less changes nothing.
2. A short segment goes to the span that by then holds the time just before it, if all of the
   segment is inside that span's clipped times. Otherwise it goes to that span's nearest ancestor of
   which that's true, even one that had no blame before. The first segment keeps its span, and so
   does any that isn't short.
3. Neighbors that end up with the same span become one segment.

The shares and the ranking follow the new timeline. Everything else stays as it was.

## What's proved
These hold for every list of spans, with times anywhere in an Int's range. The rules about blame go
by each span's corrected and clipped times.

**Refusals.** `analyze` ends without a panic. It accepts a list just when it's one tree, it names at
most 1,000 clocks, no span ends before it starts, and every duration, final shift and corrected time
fits in an Int. A `Problem` is one that the list really has, and names a span that's at fault.

**Blame.**

- The timeline covers the root's duration exactly, with no gaps, overlaps or empty segments. Each
  moment is blamed on the span that the walk in "How it decides" gives, with NOTES.md's rules for
  ties and for children that take no time. Neighboring segments have different spans.
- Background spans never get the blame. Giving them other times changes neither the timeline nor the
  shares, so long as the trace is still accepted.
- A span is only blamed while it was running, and never for the moment just before one of its
  awaited children finished, unless that child took no time.
- Say that an awaited span runs past the start of a sibling by under half of its own length, and the
  blame passes to that sibling as it starts. Then the moment before is blamed on the first span or
  on something inside it, unless another awaited sibling ended at least as near.
- Each share is that span's time in the timeline, and they add up to the root's duration.
  `ranking()` has each span that got any blame once, largest first, with ties in your list's order.

**Clocks.**

- Each span moves by exactly the amount that "How it decides" gives, and keeps its duration. If no
  child was recorded beginning before its parent, and no awaited one ending after it, nothing moves.
- Each span is clipped to exactly the part that's inside its clipped parent. Every correction, clip
  and named clock is reported once with its amount, and nothing else is. `parents` matches the ids.
- If no clock is named, no child is left beginning before its parent, or further outside it than it
  was recorded. An awaited child that's short enough ends up inside its parent.
- If any is named, all spans on one clock move by the same amount, and those on the root's never
  move. If some shifts would meet all the requests of a step, the chosen ones do. The second step
  only chooses among shifts that leave the held clocks where they are.

**Simplifying** an analysis from `analyze`, with any minimum.

- `simplified` ends without a panic, and its result can be simplified again.
- Each moment is blamed on the span that "When simplifying" gives, so time in a segment that's at
  least the minimum stays with its span. The shares and the ranking follow, and nothing else
  changes. A minimum of 1 or less changes nothing at all.
- The timeline still covers the root's duration exactly. However often you simplify, background
  spans get no blame, and a span is only blamed while it was running. The other promises about who
  is blamed are only for the original.

The claims are in critpath.stet, promises.stet and proved.stet. Nothing in them is left to a check
at run time. `simplified` does check the timeline that it's given, but one from `analyze` is proved
to pass.

### Where the proofs stop
- They show that the package follows "How it decides", and not that those rules find the true
  culprit (see Limits).
- They don't promise that a child keeps its blame despite a small overlap, if a sibling ended
  nearer.
- They don't bound time or memory, and running out of memory isn't ruled out.
- They take Stet's standard library as given, including its maps and sorts.
- They compare the named clocks' shifts with every other choice that fits in 128 bits.
- A `fraction` is the floating-point quotient, so the fractions may not add up to exactly 1.
- If a trace has several faults, they don't say which is reported, except that a fault in its shape
  comes first, then too many clocks, and then a fault in its times.

## What's only tested
- The whole analysis is compared with a slow model, which shares nothing with the code or the
  claims, to check that the claims state the rules as they're meant. That's done on random, crowded
  and small traces, on the first two with named clocks, and on each of those once it's simplified.
- Stretching a trace to the limits of an Int stretches its answers in the same way. Refusals at
  those limits are also compared with a model that uses wider numbers.
- On simulated requests, calls made one after another keep their shares when their clocks are
  slightly out, even if the host that makes them is seconds out. Calls in a row to one named host
  keep their whole shares.
- A million spans can be analyzed and ranked, whether they're deep, wide, skewed or overlapping, and
  a cycle that long is refused. Simplifying them takes no longer than analyzing them did.
- A million spans on 100 clocks, or 100,000 on 1,000, take only seconds, with conflicts, timeouts
  and drift. So do a million from 1,000 drifting hosts.
- A row of slivers, however long, leaves no more segments than the tree is deep.
- Programs that import the package can be released, under either line against panics.
- Tests also check the wording of each `Problem`, that the examples above print what's shown, and
  `Interval`'s `has` and `contains`, which some of the claims are worded with.

## Changing the package
Start with `analyze` in critpath.stet, which calls each stage in turn. NOTES.md has the rules that
must always hold. Check a change with `stet prove --thorough` and `stet test --thorough --scripts`.
If it touches a claim or a spec function, also run `sh slow/release.sh`, since nothing else checks
that importers can still be released.
