# Reviews

## 2027-01-07, at 027376a
One bug, and it's about speed. No wrong answer or panic was found.

### What was tried
All of it went through a separate program that added the package as README.md says.

- 60,000 generated traces of up to 3,000 spans, against a new model written from README.md and
  NOTES.md. They had many ties, empty spans, shuffled lists, odd clock names and times at an Int's
  limits. Every field, ranking and simplified timeline agreed, as did which traces were refused.
- Each `Problem`, empty and look-alike ids, 1,000 and 1,001 clocks, and the cases under "Limits".
- A million spans with no named clock: identical, overlapping at random, of very mixed lengths, and
  deep with side branches. Each took under a second, and under 0.1 s to simplify.
- Simulated hosts with known skew, drift, jitter and timeouts, listed by time and by host. A million
  spans on 100 clocks took about 2 s.

### Bug: a large trace from 1,000 drifting hosts takes minutes
**Input.** Ten minutes of calls, in microseconds, each 50 ms long and four hosts deep. Each host's
clock is up to 5 s out, and drifts by up to 20 parts in a million, as ordinary clocks do.

```stet
fn trace_of(count: Int, hosts: Int, ppm: Int) -> List<Span> {
  var rng = random.new(1)
  skews = List.filled_by(hosts, _ => rng.between(-5_000_000, 5_000_000))
  drifts = List.filled_by(hosts, _ => rng.between(-ppm, ppm))
  var spans: List<Span> = [Span { id: "0", start: 0, end: 601_000_000, clock: "root" }]
  for at in 1..count {
    host = rng.below(hosts)
    depth = (at - 1) % 4
    time = 600_000_000 * (at - depth) / count
    seen = time + skews[host] + drifts[host] * time / 1_000_000
    start = seen + 1000 * depth + rng.below(500)
    end = seen + 50_000 - 1000 * depth - rng.below(500)
    parent = if depth == 0 { 0 } else { at - 1 }
    spans.push(Span { id: "{at}", parent: "{parent}", start, end, clock: "{host}" })
  }

  spans
}
```

**Right answer.** The same analysis, in seconds. The trace is valid, and README.md puts no limit on
size. Seconds would do: a short C program that follows the four rules for named clocks chose exactly
the same shifts, in the times of the last column. It doesn't link or walk the spans, but the first
row shows that those take 2 s at most.

**What the program did.** These are from `stet build`, with up to three runs at once on four cores.

| `analyze` of | Took | The same shifts in C |
|-|-|-|
| `trace_of(1_000_000, 99, 20)` | 2 s | 0.2 s |
| `trace_of(100_000, 999, 20)` | 23 s | 6 s |
| `trace_of(300_000, 999, 20)` | 121 s | 9 s |
| `trace_of(1_000_000, 999, 20)` | **462 s** | 16 s |
| `trace_of(1_000_000, 999, 0)`, where nothing conflicts | 39 s | 26 s |

The ticket on named clocks only asked for 10,000 spans on 1,000 clocks, and that's met. README.md
warns that more costs more, but the times that it gives are 16 s for a million spans, and 45 s for
40,000 that nearly all conflict.

### For the owner to decide
These follow the written rules, so they aren't counted as bugs, but each could mislead a user. The
root is 0..1000 unless it says otherwise, and other spans are its awaited children.

1. **Quick calls with no gaps aren't folded** (NOTES.md's open question). Take a query at 10..590,
   and 200 lookups of 2 each in a row from 590. A minimum of 5 leaves all 203 segments, which is
   the very complaint in the ticket. If the query ends at 589, it leaves 3. A row that begins at the
   root's start isn't folded either.
2. **One tick of overlap can still hide a child.** With a 0..900, c 400..900 and b 900..1000, a gets
   900. If a ends at 901, it gets nothing, and the root is blamed for 0..400. "Limits" only warns of
   skew of half a child's length.
3. **Listing spans host by host magnifies small errors.** In a simulation of 20,000 spans on 100
   named hosts, each span was up to 1 ms out, and calls took up to 50 ms. Listed by start time, no
   clock ended up over 3 ms from the truth. Listed by host, as joining the hosts' logs would give,
   the median was 19 ms and the worst 34 ms. README.md says that order matters, but not which order
   is safer.
4. **Work that wasn't awaited can move the blame, on named clocks.** The root is [web], with a
   0..400 and q 400..1000 [db], so a gets 400. Add an unawaited job at 1000..2000, whose own call at
   1500..2400 [db] timed out. Now db moves by -400, a gets nothing, and the root gets 600..1000.
   Likewise a 0..700 keeps its 700 beside slow 700..2000 [db], but loses all of it once an unawaited
   span on a third clock begins one tick before the root.
5. **A timeout takes the blame from the work before it, though every clock is right.** With a 0..700
   and slow 700..1600, slow gets 900 and a nothing. Naming slow's host gives the same.
6. **The other limits of inferred skew are as README.md says.** Of three calls in a row to one
   skewed host with no name, at 5000..5290, 5300..5590 and 5600..5890, two get no blame. Once the
   root names a clock, an unnamed child at 5000..5900 is clipped away whole. In a root of 0..100,
   one tick takes a child's share from 100 to 10.

## 2027-01-07, second review, at 5c2ecf8
One new bug, which stops some importers from releasing. No wrong answer or panic was found. The
bug and the six items above are still open, since no code has changed.

### What was tried
This looked where the first review didn't, through separate programs that added the package.

- Releasing the package, and programs that import it, with and without Stet's lines against panics.
  Wrappers for C, JavaScript and Wasm build, but weren't run. One for Python can't export `Span`.
- 20,000 generated traces, analyzed by parallel tasks and then one by one, moved to nanoseconds
  since 1970, simplified twice, and simplified with the timeline's ends cut off. All were
  consistent.
- Eight shapes of calls between drifting hosts, such as tiers, queues and all-to-all, each listed in
  five orders. 10,000 spans on 1,000 clocks, and a million on 100, took 2.5 s at most. A million
  took 15 s on 300 clocks, and 17 s on 500.
- A million spans with hex, UUID, long look-alike and non-ASCII ids, as a pool of workers, a fan and
  a comb. Each took under 0.7 s.
- Spans that began early, never finished or took no time, and a rising minimum on 1,500 traces.

### Bug: a program that rules out panics can't be released if it calls `simplified`
**Input.** Run `stet new app tool empty`, add the package as README.md says, and run `stet release`
with this as src/main.stet. Its first line is the one that Stet's guide advises wherever a crash
would be costly.

```stet
must only panic explicitly

import local/critpath { Span }

fn main() {
  analysis = critpath.analyze([Span { id: "page", start: 0, end: 100 }])
  Console.print("{analysis.simplified(5).timeline.size}")
}
```

**Right answer.** It's released. The package is for other programs to import, and README.md says
that an analysis from `analyze` is proved to pass the check in `simplified`.

**What happened.** `stet run` prints 1, but the release fails at the call: "Can't prove
`is_timeline(analysis.timeline, analysis.placements.size)`, which `analysis.simplified` requires".
The caller can't test that first, since `is_timeline` is private, and writing out the same test
didn't help. Without `.simplified(5)`, the program is released.

With `must not panic` as the first line, `analyze` alone fails the release: "`analyze` may panic",
at clocks.stet:119 "and 62 other places". README.md says that it's proved not to, and the package's
own release passes. This second failure may be the toolchain's doing.

### For the owner to decide
These follow the written rules, so they aren't counted as bugs. The numbers go on from those above.

7. **One early span can wipe out all of a named host's blame.** The root is 0..1000 [web], with a
   0..400 and b 400..1000, both [db]. Add an unawaited span at -5000..-4990 [db], such as the
   opening of a pooled connection. Now db moves by 5000, a and b are clipped away whole, and the
   root gets everything, though every clock is right. Listing that span first or last makes no
   difference. With no clocks named, only it moves, and a and b keep their shares. "Limits" warns
   that a timeout can pull a clock early, but not that one start can push it late, by any amount.
8. **The gap after a long call isn't folded.** In a root of 0..2200, take 200 calls of 10 each, at
   0..10, 11..21 and so on. A minimum of 5 leaves all 400 segments, and half of them are one tick
   long. The ticket's words give 200. This is NOTES.md's open question, but the cost that it names
   is only siblings with no gap. Its other option, giving a sliver to the parent, wouldn't fold
   these, since they're the parent's already.
9. **Marking unfinished work with the largest Int works only until a clock is slow.** The root is
   1000..2000, with api 1000..1900, and inside api an unawaited job from 1500 to the largest Int.
   That's accepted, and the job is clipped. If api is recorded from 999, the whole trace is refused
   as `out_of_range`. README.md doesn't say how to pass in a span that hasn't ended.
