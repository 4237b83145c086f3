# Reviews

## 2027-01-09, at 4f0a568
**No bug found.**

### What was tried
All of it ran from a separate program that added the package with `stet add`.
- 20,000 random runs of up to 500 steps and 15 candidates, against a new model that never reclaims or
  merges a link. They had ties, repeated and periodic words, long silences, falling stamps, costs of
  2^50, the clock's last values, and sweeps in mid-frame. After each of 630,000 sweeps, catch-ups,
  settles and commits, the words, times, scores and stamps matched. So did the wordings in `links`,
  which were compared after every third call, if no node had more than 200.
- Ten hours of speech built from a known answer, with 200 guesses a word, each given `began`. Every
  word, time and the score came back exactly, with margins of 0, 5 and 10^9, in under 7,000 links. It
  took no longer with a pool 250 times as large, or with 100 times the guesses for a 100th of the words.
- Scores and a margin of 2^60, the lowest and highest Int as a cost and as a deadline, and ignoring,
  editing, joining and looping over the returned words.
- The README's two examples with answers, the demo, bench/ and test/long_backlogs.stet.

### For the owner to decide
Each was seen, and each follows the rules as they're written. Lattices have a margin of 5.
1. **An old candidate can win a catch-up just because it has heard less.** A recognizer that adds a word
   once it has ended keeps that word's source current, and with positive costs the source looks best.
   At 300, extend the start by "cap" for 3 to A, begun at 0. At 700, extend the start by "captain" for 5
   to B, begun at 0, and A by "tin" for 9 to C, begun at 300. Retire the start. At 1,000, `catch_up(0)`
   releases "cap" and retires B, so the search goes on at 12 and not 5. With A retired first, it releases
   "captain". And while the start is current and cheapest, nothing is due, however old the words are.
   README.md warns of neither. Should it, or should a caller be able to name the candidate that decides?
2. **A time out of range stops the program, with no `Refusal`.** That happens for `set_clock(2^32)`, which
   is 72 minutes of microseconds, for a Unix time in milliseconds, and for `began: -20`, which padding a
   stream's first word could give. `began: 2^32` stops it too, and doesn't fail with `:future_time`.
3. **One early time decides newer disputes** (open question 1 in NOTES.md). Take routes [1, 3] for 2 and
   [2, 3] for 3, both stamped [40, 10]. `catch_up(20)` releases [1, 3] and retires the other candidate.
   An early rival has the same effect. With word 1 for 3 begun at 2,500, joined by word 2 for 4 begun at
   900, `catch_up(1_000)` releases word 1 at once.
4. **Catching up doesn't bound the pool while the best candidate is silent** and another keeps gaining
   words. With 100 links, a word a frame and a delay of 5 frames, `extend` failed with `:pool_full` at
   frame 98, and `settle` made no useful room. The caller has to retire that candidate, or commit.
5. **Two lattices that both leave out `id` take each other's candidates.** Given the first's candidate,
   which scored 3, the second reported its own candidate's 70, and committed that one's words.
6. **A `match` on all eight old cases of `Refusal` no longer compiles** (open question 2 in NOTES.md).

## 2027-01-09, at f61d832
**No bug found.** This review looked where the one above didn't. The code hasn't changed since.

### What was tried
All of it ran from a separate program that added the package with `stet add`.
- **Full pools, in JavaScript and Wasm builds.** 100,000 random runs against a new model, with 2 to 25
  links, scores at both limits, and clocks near 2^31 and 2^32. Each `:pool_full` was met as README.md
  says, by `sweep`, `settle` and then `commit`. All 7.7 million refusals of a link were the right ones,
  and changed nothing. Words, times and scores matched, and so did each alternative in `links`, with
  its stamps and its lowest cost.
- **Every lattice of four links,** each silent or one of two words, with one of two costs and one of two
  stamps, and a margin of 1. Each was caught up to both stamps in turn, for every choice of which
  extended candidates to retire. All 10.9 million cases matched the model, in Wasm.
- **31 ways to use the returned words and times,** such as two calls in one expression, or keeping one
  answer past the next call. Each either gave the right answer or didn't compile.
- **Long backlogs behind a repeated word:** up to 4 million words that repeat or nearly do, such as
  Fibonacci words. The answers were exact, in a release build too, and the longest sweep took 0.2 s.
- **Three hours on a deadline,** in each of 24 searches with crossing routes, stutters, silences and
  falling stamps. None held more than 4,700 links.
- A full pool of 10 million links took 890 MB. The caller's `stet prove deps` and `stet release` pass.

### For the owner to decide
Each was seen, and none breaks a rule as it's written. The six above still stand.
1. **README.md's last resort for a full pool can commit a worse word.** A pool fills in mid-frame, when
   the last frame's candidates are still current, and `best()` may then be one that has heard less. This
   is gap 1 above, with no deadline and no `began`. With 4 links and a margin of 5, extend the start by
   word 1 for 1 to A and by word 2 for 2 to B, and retire it. Extend A by word 3 for 9, and B by word 4
   for 1 to D. The next `extend` fails with `:pool_full`, and `sweep` and `settle` free nothing.
   `commit(best())` then releases [1], which went on to cost 10, and retires D, which says [2, 4] for 3.
   Should README.md say to commit the best of the newest frame?
2. **A sweep renumbers the nodes, and neither README.md nor `node_of` says so.** Extend the start by
   word 1 for 1 to A, and A by word 2 for 1 to B and by word 3 for 4 to C. Retire the start and A.
   `node_of(B)` is 2. After a sweep, B's node is 1 and C's is 2. So a caller who kept the number, and
   looks it up in `links`, gets C's words and cost for B, with no warning.
3. **A margin above 2^60 stops the program, and README.md doesn't give that limit.** It's what a caller
   gets who passes the highest Int, from a setting, to mean "drop nothing". A margin of 2^60 is accepted.
