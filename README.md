# lattice
A collector for a streaming search, such as a live captioner's. It stores competing word sequences
as scored links in a fixed pool, frees those that are too costly to matter, and hands out the opening
words, with their times, once every surviving route agrees on them or a deadline has passed.

Add it to a program with `stet add DIR captions/lattice`, where DIR is this folder.

```stet
import captions/lattice { Lattice }

fn main() {
  var routes = Lattice(max_links: 100_000, max_candidates: 8_000, margin: 5)

  // A word is a u32 of your choosing, or none for a pause. Lower costs are better.
  first = routes.extend(routes.start, 1, 3)
  routes.retire(routes.start)
  likely = routes.extend(first, 2, 4)
  rival = routes.extend(first, 3, 6)
  routes.retire(first)
  Console.print("{routes.sweep()}")  // [1], since the routes disagree after that.

  // The routes rejoin, and the rival is now 11 worse, which is beyond the margin.
  end = routes.extend(likely, 4, 1)
  routes.join(rival, end, 4, 10)
  routes.retire(likely)
  routes.retire(rival)
  Console.print("{routes.sweep()} for {routes.score(end)}")  // [2, 4] for 8
}
```

A *candidate* is the end of some routes that your search may still extend. You choose which to retire,
and the lattice chooses which links to free. demo/main.stet is a whole search with timed captions, to
start from.

| Call | What it does |
|-|-|
| `extend(from, word, cost, began)` | Adds a link to a new candidate, and returns it. You may leave out `began`, the link's time, here and in `join`. |
| `join(from, to, word, cost, began)` | Adds another link into a candidate that hasn't yet been the `from` of an `extend` or a `join`. |
| `retire(candidate)` | Gives up a candidate, unless it's the last. |
| `sweep()` | Frees each link with no route within the margin of the best route to the same candidate. Returns the opening words that all remaining routes share, and frees their links. Merges each chain of silent links into one. |
| `set_clock(time)`, `clock` | Sets and reads the time that new links are stamped with, unless they're given one. It starts at 0. An earlier time fails with `:earlier_time`, even one below 0, and one above 2^32 - 1 with `:time_out_of_range`. |
| `catch_up(deadline)` | Decides the disputes that are as old as the deadline, which may retire candidates, and sweeps. The best candidate decides. |
| `catch_up_with(decider, deadline)` | The same, with the candidate that you name in the best one's place. It's refused if that one is retired or foreign. |
| `settle()` | Keeps only the cheapest route to each candidate, and sweeps. |
| `commit(candidate)` | Retires all the others, and returns the rest of this one's words. |
| `released_times()` | A time for each word that the last accepted sweep, catch-up, settle or commit returned. |
| `best()`, `has(candidate)`, `score(candidate)` | The cheapest candidate, whether one is current, and its exact score since the stream began. |
| `pending_words(candidate)`, `pending_stamps(candidate)` | The words on its cheapest route that aren't released yet, and their stamps. |
| `links()`, `node_of(candidate)`, `repeated_words` | The surviving graph, for rescoring or showing alternatives. Its nodes' numbers don't last, as below. |
| `link_count()`, `candidate_count()` | How much is in use. |

A call that can't be done fails with a `Refusal`. Scores may be negative, and reach 2^60 either way.

**`margin` is from 0 to 2^60, and `max_links` and `max_candidates` are each from 2 to 2^32 - 2. A value
outside its range stops your program, with no `Refusal`,** and so does an `id` outside 0 to 2^32 - 1. To
drop as little as possible, give a margin of `1 << 60`, and not the highest Int. To check a setting first,
use `lattice.Margin.of(n)`, `lattice.Capacity.of(n)` or `lattice.Id.of(n)`, which is none if it's out of
range.

**A node's number lasts only until the next accepted `sweep`, `catch_up`, `catch_up_with`, `settle` or
`commit`,** even one that releases nothing. Those renumber the nodes, so a number that you kept may
silently mean another. Keep the `Candidate`, and call `node_of` and `links` again after each of them.

## Several lattices
**If you have several lattices, give each its own `id`,** from 0 to 2^32 - 1, as in
`Lattice(max_links: 1_000, max_candidates: 80, margin: 5, id: 2)`. It's 0 if you leave it out. For a
candidate from a lattice with another id, `has` is false, and every other call fails with
`:foreign_candidate`, ahead of any other refusal. Lattices with the same id, such as a lattice and its
copy, can't be told apart, so one may silently take the other's candidate for one of its own.

## Running for hours
Sweeping alone isn't enough. When "their" and "there" rejoin within the margin, no later speech
separates them, so a sweep has to keep both and every later word waits. **Give the lattice a deadline.**
Set the clock as speech arrives, and every so often, such as every 25 frames, catch up in place of a sweep:

```stet
routes.set_clock(now_ms)  // Before the frame's links, since each is stamped as it's added.
// Extend, join and retire.
words = routes.catch_up(routes.clock - 2_000)
times = routes.released_times()  // When each word was spoken.
current.retain(candidate => routes.has(candidate))  // Catching up may retire some.
```

The clock runs from 0 to 2^32 - 1 in a unit of your choosing, which is 49 days of milliseconds, or 72
minutes of microseconds. So count from the start of the stream, since a Unix time in milliseconds is
refused. A deadline may be any Int.

A catch-up decides the old disputes, and newer ones keep their margin. Its *decider* is the best candidate,
unless you name another with `catch_up_with`. **Name one if some of your candidates have heard less than
others,** as the next section shows.
1. The *due* words are the decider's pending words, up to the last one that's stamped at or before the
   deadline.
2. It retires each candidate whose pending words don't begin with all of them, whatever their stamps.
3. A *rival* is any link into a node but its best. It drops each one that's stamped at or before the
   deadline, and each later one unless the cheapest route that ends with it begins, after the words
   already released, with all the due words.
4. It sweeps, which releases the due words and any more that the remaining routes share.

**An old word that only some other candidate has isn't due until that candidate decides.** So it may
appear later than the deadline, and it takes room until then.

If a call still fails with `:pool_full`, try `sweep`, and then `settle`. **As a last resort, commit the
cheapest of the candidates that have heard the most,** which is `commit(leader(routes, current))` with the
next section's `leader`. A pool fills in mid-frame, when `best()` may have heard less, so have the
unfinished frame's candidates in `current` too. The commit retires all the others, and leaves at most one
link in use. **It's still a guess,** since a link that didn't fit, or later speech, might have made other
words cheaper.

A released word's time is its stamp on the cheapest route to the best candidate, or for `catch_up_with`
and `commit`, to the one that you name. If the word before it had a later time, it takes that, so captions
never run backward.

A *silent* link is one with no word. After a sweep, a catch-up, a settle or a commit, two of them in a row
have become one, unless the node between them has another link or is a current candidate's. `links` shows
the whole chain as one link, with the exact sum of its costs and its last link's stamp. **Silent routes
that keep crossing within the margin need a catch-up or `settle`,** or the pool can fill while few words
are pending. After `settle`, the silent links number at most the links with words plus twice the
candidates, however long the silence was.

The pool takes about 100 bytes a link, all allocated at the start. A sweep's or a catch-up's time is in
proportion to the links in use, plus the most candidates that there have been at once. If routes of
different lengths rejoin just before a repeated word, it makes a few more passes over the links, and up
to 20 for a backlog of a million words.

bench/ runs a made-up search with 100 frames a second, which sweeps and settles. Three hours with 4,000
candidates made 8.6 billion links, held at most 167,000 at once, and took 25 MB. On one core that was
7 ns a link to grow and 3 ns to sweep, and the longest sweep took 3 ms.

    stet build bench/main.stet -o tmp/bench && tmp/bench 180 4000

## When some candidates have heard less
**Scores compare fairly only between candidates that have heard the same speech.** If you add a word only
once it has ended, older candidates stay current, and may score lowest just because they've heard less.
`catch_up` would then release their words, such as "cap" for "captain". And while `start` is current and
cheapest, it finds nothing due.

The lattice doesn't know how much a candidate has heard, so keep that beside it, and name the cheapest of
those that have heard the most:

```stet
// `heard` is how far into the speech the candidate has got, such as the frame where its last link ended.
type Hypothesis { candidate: Candidate, heard: Int }

fn leader(routes: Lattice, current: [Hypothesis]) -> Candidate {
  found = current.min_by(hypothesis => (-hypothesis.heard, routes.score(hypothesis.candidate)))
  found?.candidate else panic("a search always has a candidate")
}
```

```stet
words = routes.catch_up_with(leader(routes, current), routes.clock - 2_000)
times = routes.released_times()
current.retain(hypothesis => routes.has(hypothesis.candidate))  // Even the best may be retired.
```

## Timing a word from when it began
If you add a word's link only once the word has ended, the clock stamps it with its end. To have a
caption start with the speech, give `extend` or `join` the time when the word `began`:

```stet
routes.set_clock(900)
next = routes.extend(routes.start, 1, 3, began: 400)
routes.join(routes.start, next, 2, 2, began: 550)  // Guesses that end together may begin apart.
Console.print("{routes.pending_stamps(next)}")  // [550]
```

The link is stamped with that time, in the clock's unit, and a silent link may have one too. It doesn't
move the clock or decide a tie. A time that's later than the clock fails with `:future_time`, even one
above 2^32 - 1, and a time below 0 fails with `:time_out_of_range`. That holds even for a `join` that's
beyond the margin, unless another refusal applies.

A deadline is then compared with when a word began, so **allow for a word's length in your delay,** or a
long word is due as soon as it's added. A time may be earlier than that of the word before it. Words come
out in order, so once such a word is due, so are all those before it, whatever their stamps.

## What's proved
These hold for any margin, costs and capacities, and are about calls that return. What's said of
`catch_up`, here and in the next two sections, goes for `catch_up_with` too.

**The cheapest route survives.**
- A candidate's score and pending words are those of a stored route to it, and no stored route to it is
  cheaper. `best` returns a candidate with the lowest score.
- `extend` gives its candidate the source's score plus the cost, and the source's pending words plus the
  word. `join` gives its target those if that's cheaper, and otherwise leaves its score and words.
- `extend`, `join` and `retire` leave every other candidate current, with its score and pending words.
- `sweep` and `settle` keep every candidate and its score. `commit` keeps just the one, and its score.

**A sweep drops a link only if it's beyond the margin.** `catch_up`, `settle` and `commit` may also
drop links that are within it.
- `extend` stores its link, and so does `join` unless it's already beyond the margin.
  Neither drops a link, and nor does `retire`.
- After a `join`, its source's score never changes, so a link that it left out can't become a good one.
- For each route that's within the margin of its candidate's score, `sweep` leaves a route to that
  candidate that costs no more and says the same words, apart from those released. If two such routes say
  the same words, it's only tested that both stay.
- After `sweep`, `catch_up`, `settle` or `commit`, each link that's left is on a route within the margin.

**Released words are never retracted.**
- What `sweep`, `catch_up`, `settle` or `commit` returns comes off the front of every remaining
  candidate's pending words, and the rest stay as they were. So no word is lost, changed or handed out twice.
- What `sweep` returns also comes next on every route that was within the margin.
- After `sweep`, `catch_up`, `settle` or `commit`, every opening word that all the remaining routes share
  has been released.
- `commit` leaves no word pending, and at most one link.

**Catching up meets the deadline, for the candidate that decides it.** Another may still have older words
pending.
- What `catch_up` returns begins with the due words. The decider is still current, with its exact score,
  and has no pending word stamped at or before the deadline.
- If you name none, the call is never refused, and the best candidate is still the best. If you name one,
  it's refused only if that one isn't current.
- It keeps just the candidates whose pending words began with the due words, each with its exact score.
- If a route to one of those was within the margin, and step 3 of "Running for hours" drops none of its
  links, a route is left that costs no more and says the same words. So newer disputes keep their margin,
  unless a rival is stamped at or before the deadline, or a due word comes in the dispute or after it.

**Captions never run backward.**
- Only `set_clock` moves the clock. It refuses just an earlier time, with `:earlier_time`, and one above
  2^32 - 1, with `:time_out_of_range`, and then changes nothing.
- `extend` and `join` stamp their link with exactly the time that they're given, or else with the clock.
  They refuse any time that's later than the clock, and only such a time fails with `:future_time`.
  The same goes for a time below 0, and `:time_out_of_range`.
- A call that gives the clock or a link a time outside 0 to 2^32 - 1 is always refused, changes nothing,
  and never stops the program.
- No link's stamp is ever later than the clock, even a silent link's or a rival's.
- A candidate has one stamp for each pending word. Those that stay pending never change, unless a `join`
  gives it a cheaper route.
- After `sweep`, `catch_up`, `settle` or `commit`, each word that it returned has one time. That's its stamp
  on the cheapest route to the candidate that the call named, or else to the best, or the time of the word
  before if that's later.
- The times stay until the next of those calls is accepted. Over any series of calls, they never fall.

**A silence takes little room.** A limit on that room is proved only after `settle` or `commit`.
- After `sweep`, `catch_up`, `settle` or `commit`, no two silent links are left in a row, unless the node
  between them has another link or is a current candidate's. Merging them breaks none of the rules above.
- After `settle`, each candidate has just one route, and the silent links number at most the links with
  words plus twice the candidates.

**The calls themselves.**
- A retired candidate is never current again, whatever calls follow.
- Candidates from lattices with different ids are never equal. For one from a lattice with another id,
  current there or not, `has` is false, and every other call fails with `:foreign_candidate` and changes
  nothing. A lattice never refuses its own candidates as foreign.
- A candidate counts as extended once an `extend` or a `join` from it is accepted, and not before.
  A `join` into it is refused from then on.
- `extend` and `join` accept any call that has room, current candidates, a score in range and no time
  below 0 or later than the clock. A `join` also needs a target that isn't its source and isn't extended.
  If only the time is wrong, they fail with `:time_out_of_range` or `:future_time`.
- After `commit`, there's always room to extend the candidate that's left.
- A refused `extend`, `join`, `retire`, `catch_up_with` or `commit` changes nothing, not even the released
  times.
- `extend`, `join`, `retire`, `set_clock`, `released_times`, `sweep`, `catch_up`, `settle` and `commit`
  never allocate, or change the capacities, the margin or the id. The last four always end.

The claims are in lattice.stet and proved.stet, their terms in terms.stet and routes.stet, and the
lemmas in proofs/. `stet doc FILE --code` prints a file without its proofs.

## What's checked at run time
Only a call with a time out of range is proved not to panic. Indexes and sums are checked on every call,
and so is that a sweep finds at least as many shared words as `repeated_words`. The ranges of the margin,
the capacities and the id are checked when a lattice is made.

## What's only tested
- That a sweep makes up no rival route, and no lower cost for one, and that `links` and `node_of` report
  what's stored, apart from the stamps.
- That `catch_up` drops every rival that step 3 says to, and so keeps the pool small.
- That a link keeps its stamp if it's silent, or isn't on a candidate's cheapest route.
- That a merged link shows the exact sum of its costs and its last link's stamp, that a link with a word
  and the links at a fork aren't merged, and that a merge leaves a later tie as it would have been.
- That the links of released words are freed, and that `repeated_words` is 0 unless routes of different
  lengths have rejoined.
- Which other `Refusal` a call fails with, that a `join` gives it ahead of one for its time, and that a
  full pool accepts a `join` that's beyond the margin.
- That `extend`, `join`, `retire` and `set_clock` leave the nodes' numbers as they were.
- That the advice on which candidate to name or commit gives the cheapest words, in made-up searches.
  tests/advice.tests follows it.
- That `has` and `score` look up the right candidate. The claims are written in terms of them.
- That `best` chooses the oldest candidate on a tie.
- That the work of `sweep`, `catch_up`, `settle` and `commit` is about in proportion to the links.

tests/ compares the lattice with a model that spells out every route, with costs and margins of up to
about 2^55. bench/ checks long searches against a plain one, and test/ sweeps backlogs of a million
words, and a silence of two million frames, and catches up with a million candidates, with stamps that
rise and that fall. The speeds and the memory above are only measured.
