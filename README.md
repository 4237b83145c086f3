# lattice
This package turns a speech recognizer's competing guesses into timed captions, while the speaker is
still talking. Your search tells it each guess and what it costs. The package keeps the guesses that may
still matter in a fixed amount of memory, and frees the rest. It hands you each word, with its time, once
the guesses agree on it or a deadline has passed. It never takes a word back.

Add it to a program with `stet add DIR captions/lattice`, where DIR is this folder.

## The terms
- A *link* is one guess. It has a cost and a word, which is a u32 of your choosing. A *silent* link has
  no word, as for a pause. Links meet at *nodes*, and each runs from its *source* to its *target*. They're
  stored in a *pool* of fixed size.
- A *route* is a chain of links from the start of the speech. Its *score* is the sum of their costs, and
  lower is better. Routes may split and rejoin, and the *lattice* holds them all.
- A *candidate* is a node that your search may still extend. Its score is that of the cheapest route to
  it, and the *best* candidate has the lowest. It's *current* until it's *retired*, which means given up.
- A *rival* is any link into a node other than the one on the cheapest route there. The *margin* is how
  much more a route may cost than the cheapest one to the same candidate, and still be kept.
- A word is *released* when the lattice hands it to you for good. A candidate's *pending* words are those
  on its cheapest route that haven't been released yet.
- You set the lattice's *clock* as speech arrives. A link's *stamp* is its time, which is the clock's
  reading when it was added, unless you give it another.
- A *sweep* frees the links that have no route within the margin, and releases the opening words that
  all the remaining routes share.
- A *catch-up* first chooses between the guesses that are as old as a *deadline*, and then sweeps. The
  candidate whose words it chooses is its *decider*, which is the best unless you name another.

## Timed captions on a deadline
This program captions one sentence, and lets no word wait for more than a second. Save it as
src/main.stet in your program, and run it with `stet run`.

```stet
import captions/lattice { Candidate, Lattice, Time, Word }

const vocabulary: List<Text> = [
  "we", "sail", "sell", "to", "their", "there", "port", "at", "two", "too",
]

// What the recognizer heard in each frame of half a second. A guess is a word and its cost.
const speech: List<List<(Word, Int)>> = [
  [(0, 1)],          // we
  [(1, 1), (2, 9)],  // sail, or much less likely sell
  [(3, 1)],          // to
  [(4, 2), (5, 3)],  // their or there
  [(6, 1)],          // port
  [(7, 1)],          // at
  [(8, 1), (9, 2)],  // two or too
]

fn show(words: [Word], times: [Time], now: Time) {
  for at, word in words {
    Console.print("At {now} ms: {vocabulary[word]}, heard at {times[at]} ms")
  }
}

fn main() {
  var routes = Lattice(max_links: 1_000, max_candidates: 10, margin: 5)
  var current: List<Candidate> = [routes.start]
  for guesses in speech {
    // Set the clock first, since each link is stamped as it's added.
    routes.set_clock(routes.clock + 500)

    // Each guess makes a new candidate, with a link from each of the last frame's.
    var next = List<Candidate>()
    for (word, cost) in guesses {
      candidate = routes.extend(current[0], word, cost)
      for other in current[1..] { routes.join(other, candidate, word, cost) }
      next.push(candidate)
    }

    for candidate in current { routes.retire(candidate) }
    words = routes.catch_up(routes.clock - 1_000)
    show(words, routes.released_times(), routes.clock)

    // A catch-up may retire candidates too.
    current = next.filter(candidate => routes.has(candidate))
  }

  // The speech is over, so release the rest of the best candidate's words.
  words = routes.commit(routes.best())
  show(words, routes.released_times(), routes.clock)
}
```

It prints:

```text
At 500 ms: we, heard at 500 ms
At 1500 ms: sail, heard at 1000 ms
At 1500 ms: to, heard at 1500 ms
At 3000 ms: their, heard at 2000 ms
At 3000 ms: port, heard at 2500 ms
At 3000 ms: at, heard at 3000 ms
At 3500 ms: two, heard at 3500 ms
```

"we" has no competitor, so it appears at once. "sell" costs 8 more than "sail", which is beyond the
margin, so it's dropped as soon as their routes rejoin. But "their" and "there" rejoin within the margin,
and no later speech can separate them. **Sweeping alone would keep both, and every later word would wait,
so give the lattice a deadline.** Here it chooses "their" once that's a second old.

The lattice never sweeps or catches up by itself, even when the pool is full. With short frames, it's
enough to catch up every so often, such as every 25 frames. demo/main.stet is a longer example, in which a
word's cost depends on the word before it, and the search retires its costly candidates.

## What's proved, in short
The compiler proves these for any calls that return, whatever the margin, the costs and the capacities.
- The cheapest route to each current candidate survives, with its words and its exact score.
- A sweep loses no wording that's within the margin, and frees every link that has no route within it.
- No released word is lost, changed or handed out twice, and their times never run backward.
- After a catch-up, its decider has no pending word as old as the deadline.
- A call that's refused changes nothing, and no call that changes the lattice allocates.

It's only tested that catching up keeps the pool small, and that a sweep is quick. It isn't proved that
the package never panics. The full lists are under [What's proved](#whats-proved), and in the two
sections after it.

## The calls
| Call | What it does |
|-|-|
| `extend(from, word, cost, began)` | Adds a link to a new candidate, and returns it. You may leave out `began`, the link's time, here and in `join`. |
| `join(from, to, word, cost, began)` | Adds another link into a candidate that isn't yet *extended*, which it is once it has been the `from` of an accepted `extend` or `join`. A link that's already beyond the margin isn't stored, so even a full pool accepts it. |
| `retire(candidate)` | Gives up a candidate, unless it's the last. |
| `set_clock(time)`, `clock` | Sets and reads the clock, which starts at 0. |
| `sweep()` | Sweeps, and returns the words that it released. The next four calls end by doing so too. |
| `catch_up(deadline)` | Catches up, with the best candidate as the decider. |
| `catch_up_with(decider, deadline)` | Catches up, with the current candidate that you name as the decider. |
| `settle()` | Drops every rival, which leaves only the cheapest route to each candidate. |
| `commit(candidate)` | Retires all the others and settles, which releases the rest of this one's words. |
| `released_times()` | Returns a time for each word that the last accepted sweep, catch-up, settle or commit returned. |
| `best()`, `has(candidate)`, `score(candidate)` | Return the best candidate (the oldest, on a tie), whether one is current, and its exact score since the speech began. |
| `pending_words(candidate)`, `pending_stamps(candidate)` | Return its pending words, and their stamps. |
| `links()`, `node_of(candidate)`, `repeated_words` | Give the surviving links, for rescoring or showing alternatives, a candidate's node among them, and how many released words their routes still begin with. |
| `link_count()`, `candidate_count()` | Say how much is in use. |

A call that can't be done fails with a `Refusal`.

## Limits and warnings
**`margin` is from 0 to 2^60, `max_links` and `max_candidates` are each from 2 to 2^32 - 2, and `id` is
from 0 to 2^32 - 1. A value outside its range stops your program, with no `Refusal`.** To check a setting
first, use `lattice.Margin.of(n)`, `lattice.Capacity.of(n)` or `lattice.Id.of(n)`, which is none if it's
out of range. To drop as little as possible, give a margin of `1 << 60`, and not the highest Int. Scores
may be negative, and reach 2^60 either way.

**The clock runs from 0 to 2^32 - 1** in a unit of your choosing, which is 49 days of milliseconds, or 72
minutes of microseconds. So count from the start of the speech, since a Unix time in milliseconds is
refused. `set_clock` fails with `:earlier_time` for an earlier time, even one below 0, and with
`:time_out_of_range` for one above 2^32 - 1. A deadline may be any Int.

**A node's number lasts only until the next accepted `sweep`, `catch_up`, `catch_up_with`, `settle` or
`commit`,** even one that releases nothing. Those renumber the nodes, so a number that you kept may
silently mean another. Keep the `Candidate`, and call `node_of` and `links` again after each of them.

**If you have several lattices, give each its own `id`,** as in
`Lattice(max_links: 1_000, max_candidates: 80, margin: 5, id: 2)`. It's 0 if you leave it out. For a
candidate from a lattice with another id, `has` is false, and every other call fails with
`:foreign_candidate`, ahead of any other refusal. Lattices with the same id, such as a lattice and its
copy, can't be told apart, so one may silently take the other's candidate for one of its own.

## How a catch-up decides
A catch-up decides the old disputes between routes, and newer ones keep their margin.
1. The *due* words are the decider's pending words, up to the last one that's stamped at or before the
   deadline.
2. It retires each candidate whose pending words don't begin with all of them, whatever their stamps.
3. It drops each rival that's stamped at or before the deadline. It drops a later one too, unless the
   cheapest route that ends with it begins, after the words already released, with all the due words.
4. It sweeps, which releases the due words and any more that the remaining routes share.

**An old word that only some other candidate has isn't due until that candidate decides.** So it may
appear later than the deadline, and it takes room until then. If the decider stays silent while another
candidate keeps gaining words, the pool can fill, unless you retire that candidate or commit.

### When some candidates have heard less
**Scores compare fairly only between candidates that have heard the same speech.** If you add a word only
once it has ended, older candidates stay current, and may score lowest just because they've heard less.
`catch_up` would then release their words, such as "cap" for "captain". And while `start` is current and
cheapest, it finds nothing due.

The lattice doesn't know how much a candidate has heard, so keep that beside it, and **name the cheapest of
those that have heard the most as the decider:**

```stet
// `heard` is how far into the speech the candidate has got, such as the frame where its last link ended.
type Hypothesis { candidate: Candidate, heard: Int }

fn leader(routes: Lattice, current: [Hypothesis]) -> Candidate {
  found = current.min_by(hypothesis => (-hypothesis.heard, routes.score(hypothesis.candidate)))
  found?.candidate else panic("a search always has a candidate")
}
```

```stet
words = routes.catch_up_with(leader(routes, current), routes.clock - 2_000)
times = routes.released_times()
current.retain(hypothesis => routes.has(hypothesis.candidate))  // Even the best may be retired.
```

## How a word is timed
A released word's time is its stamp on the cheapest route to the best candidate, or for `catch_up_with`
and `commit`, to the one that you name. If the word before it had a later time, it takes that, so captions
never run backward.

If you add a word's link only once the word has ended, the clock stamps it with its end. To have a
caption start with the speech, give `extend` or `join` the time when the word `began`:

```stet
routes.set_clock(900)
next = routes.extend(routes.start, 1, 3, began: 400)
routes.join(routes.start, next, 2, 2, began: 550)  // Guesses that end together may begin apart.
Console.print("{routes.pending_stamps(next)}")  // [550]
```

That time is in the clock's unit, and a silent link may have one too. It doesn't move the clock or decide
a tie. A time that's later than the clock fails with `:future_time`, even one above 2^32 - 1, and a time
below 0 fails with `:time_out_of_range`. That holds even for a `join` that's beyond the margin, but any
other refusal comes first.

A deadline is then compared with when a word began, so **allow for a word's length in your delay,** or a
long word is due as soon as it's added. A time may be earlier than that of the word before it. Words come
out in order, so once such a word is due, so are all those before it, whatever their stamps.

## Running for hours
A sweep merges two silent links in a row into one, unless the node between them has another link or is a
current candidate's. `links` shows the whole chain as one link, with the exact sum of its costs and its
last link's stamp. **Silent routes that keep crossing within the margin need a catch-up or `settle`,** or
the pool can fill while few words are pending.

If a call fails with `:pool_full`, try `sweep`, and then `settle`. **As a last resort, commit the cheapest
of the candidates that have heard the most,** which is `commit(leader(routes, current))` with the `leader`
above. A pool fills in mid-frame, when `best()` may have heard less, so have the unfinished frame's
candidates in `current` too. **It's still a guess,** since a link that didn't fit, or later speech, might
have made other words cheaper.

The pool takes about 100 bytes a link, all allocated at the start. A sweep's or a catch-up's time is in
proportion to the links in use, plus the most candidates that there have been at once. If routes of
different lengths rejoin just before a repeated word, it makes a few more passes over the links, and up
to 20 for a backlog of a million words.

bench/ runs a made-up search with 100 frames a second, which sweeps and settles. Three hours with 4,000
candidates made 8.6 billion links, held at most 167,000 at once, and took 25 MB. On one core that was
7 ns a link to grow and 3 ns to sweep, and the longest sweep took 3 ms.

    stet build bench/main.stet -o tmp/bench && tmp/bench 180 4000

## What's proved
Here a *releasing call* is `sweep`, `catch_up`, `catch_up_with`, `settle` or `commit`.

**The cheapest route survives.**
- A candidate's score and pending words are those of a stored route to it, and no stored route to it is
  cheaper. `best` returns the oldest of the candidates with the lowest score.
- `extend` gives its candidate the source's score plus the cost, and the source's pending words plus the
  word. `join` gives its target those if that's cheaper, and otherwise leaves its score and words.
- `extend`, `join` and `retire` leave every other candidate current, with its score and pending words.
- `sweep` and `settle` keep every candidate and its score. `commit` keeps just the one, and its score.

**`sweep` drops a link only if it's beyond the margin.** The other releasing calls may also drop links
that are within it.
- `extend` stores its link, and so does `join` unless it's already beyond the margin. Neither drops a
  link, and nor does `retire`.
- After a `join`, its source's score never changes, so a link that it left out can't become a good one.
- For each route that's within the margin, `sweep` leaves a route to the same candidate that costs no
  more and says the same words, apart from those released.
- After a releasing call, each link that's left is on a route within the margin.

**Released words are never retracted.**
- What a releasing call returns comes off the front of every remaining candidate's pending words, and the
  rest stay as they were. What `sweep` returns also comes next on every route that was within the margin.
- After a releasing call, every opening word that all the remaining routes share has been released.
- `commit` leaves no word pending, and at most one link. There's always room to extend its candidate.

**A catch-up meets the deadline, for its decider.** Another candidate may still have older words pending.
- What it returns begins with the due words. The decider is still current, and has no pending word
  stamped at or before the deadline. After `catch_up`, it's still the best.
- It keeps just the candidates whose pending words began with the due words, each with its exact score.
- If a route to one of those was within the margin, and step 3 of "How a catch-up decides" drops none of
  its links, a route is left that costs no more and says the same words.

**Captions never run backward.**
- Only `set_clock` moves the clock, and it changes nothing else.
- `extend` and `join` stamp their link with exactly the time that they're given, or else with the clock.
  No link's stamp is ever later than the clock, even a silent link's or a rival's.
- A candidate has one stamp for each pending word. Those that stay pending never change, unless a `join`
  gives it a cheaper route.
- Each word that a releasing call returns has one time, which is the one that "How a word is timed" gives.
  The times stay until the next such call is accepted. Over any series of calls, they never fall.

**A silence takes little room.** A limit on that room is proved only after `settle` or `commit`.
- A releasing call leaves no two silent links that it should have merged.
- After `settle`, each candidate has just one route, and the silent links number at most the links with
  words plus twice the candidates, however long the silence was.

**A call is refused just when it should be.**
- `extend` and `join` accept just the calls that have room, current candidates, a score in range and a
  valid time. A `join` also needs a target that isn't its source and isn't extended, and needs no room if
  it's beyond the margin. A candidate is extended just when the table of calls says.
- `retire`, `catch_up_with` and `commit` accept just the current candidates, though `retire` refuses the
  last. `catch_up` is never refused.
- `set_clock`, `extend` and `join` refuse just the times that this page says, with the refusals that it
  names. A time outside 0 to 2^32 - 1 never stops the program.
- A retired candidate is never current again, whatever calls follow.
- Candidates from lattices with different ids are never equal. One from a lattice with another id is
  refused as "Limits and warnings" says, and a lattice never refuses its own as foreign.
- A refused call changes nothing, not even the released times.

**Memory is fixed.** `extend`, `join`, `retire`, `set_clock`, `released_times` and the releasing calls never
allocate, or change the capacities, the margin or the id. The releasing calls always end.

## What's checked at run time
Only a call with a time out of range is proved not to panic. Indexes and sums are checked on every call,
and so is that a sweep finds at least as many shared words as `repeated_words`. The ranges of the margin,
the capacities and the id are checked when a lattice is made.

## What's only tested
- If two routes within the margin say the same words, a sweep keeps both.
- A sweep makes up no rival route, and no lower cost for one.
- `links` and `node_of` report what's stored, though the number of links and their stamps are proved.
  `extend`, `join` and `retire` leave the nodes' numbers as they were.
- A catch-up drops every rival that step 3 says to, and so keeps the pool small.
- A link keeps its stamp through a releasing call if it's silent, or isn't on a candidate's cheapest route.
- A merged link shows the exact sum of its costs and its last link's stamp. A link with a word and the
  links at a fork aren't merged, and a merge leaves a later tie as it would have been.
- The links of released words are freed, and `repeated_words` is 0 unless routes of different lengths
  have rejoined.
- A call that's refused for anything but a time or a foreign candidate fails with the right `Refusal`.
- `has` and `score` look up the right candidate. The claims are written in terms of them.
- The work of a releasing call is about in proportion to the links.
- The advice on which candidate to name or commit gives the cheapest words, in made-up searches.

tests/steps.tests compares the lattice with a model that spells out every route, with costs and margins
of up to about 2^55, and tests/advice.tests follows the advice. bench/ checks long searches against a
plain one. test/ runs this page's whole example. It also sweeps backlogs of a million words and a silence
of two million frames, and catches up with a million candidates, with stamps that rise and that fall. The
speeds and the memory above are only measured.

## Finding your way in the code
The calls are in lattice.stet, and the steps of the releasing ones in releasing.stet. pool.stet stores the
links, candidates.stet stores the candidates, and collector/ decides which links to free. The claims are
in lattice.stet and proved.stet, their terms in terms.stet and routes.stet, and the lemmas in proofs/.
`stet doc FILE --code` prints a file without its proofs.

To check a change, run `stet prove --thorough`, and then `stet test --thorough --scripts`.
