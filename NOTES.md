# Notes

## Open questions
None.

## Rules that must always hold
1. The cheapest route to every current candidate survives, with its words and its exact score.
2. A sweep drops a link when, and only when, no route through it comes within the margin of the best
   route to the same candidate. Merging links, or freeing those of released words, drops no route.
3. A sweep releases exactly the opening words that all remaining routes share.
4. A released word is never retracted or handed out twice.
5. Memory is fixed when the lattice is made, and what's dropped or released can be used again.
6. A call that's refused changes nothing, and a retired candidate is never mistaken for a new one.
7. A sweep's or a catch-up's time grows about in proportion to the links and candidates, whatever the routes say.
8. Merging a silence changes no candidate's score or words, and loses no route that's within the margin.
9. A candidate from a lattice with another id is always refused, and the call changes nothing.
10. After `commit`, there's always room to extend the candidate that's left.
11. After a catch-up, the candidate that decided it is current, with its exact score, and has no pending
    word stamped at or before the deadline. That's the one that the caller named, or else the best.
12. A catch-up keeps just the candidates whose pending words begin with the due words. Each keeps its
    exact score and its cheapest words. The due words are the decider's pending words, up to the last
    one that's stamped at or before the deadline. A catch-up that names no candidate is never refused.
13. Every released word has one time, and those times never go backward.
14. The clock never goes backward, and a link's stamp never changes.
15. A catch-up and `released_times` allocate nothing. A catch-up ends with a sweep of what it leaves, so
    the rules on released words, retired candidates and merged silences hold after it too.
16. A link that's added with a time is stamped with exactly that time, and any other with the clock.
17. No stamp is later than the clock.
18. A time out of range is always refused, and the call changes nothing.

## Other rules
- Routes agree if their words do, even on different links. A link with no word doesn't count.
- A route remains if each of its links does, even if its detours add up to more than the margin.
- Of equally cheap links into a candidate, the first that was added is the best. Of equally cheap
  candidates, the oldest is.
- A `join` that's already beyond the margin succeeds and stores nothing, even if the pool is full. Its
  source still counts as extended. But it's refused like any other if its time is below 0 or later than
  the clock.
- The package never settles or catches up by itself. A `sweep` keeps the margin's promise, and only the
  caller may have a dispute decided, by a catch-up, `settle` or `commit`.
- If no word is due, a catch-up retires nobody and spares every rival that's stamped after the deadline,
  even one whose route is still short of the `repeated_words`.
- Nothing sweeps by itself, so a full pool refuses a link even if a sweep would make room.
- A released word stays in the pool while its link is also a later word of another route.
  `repeated_words` counts those, and `settle` frees them.
- A new refusal may be added, so a caller that lists every case of `Refusal` may need another arm.
- A link whose word has been released keeps its stamp, if it stays as a silent one.
- Links with no word are reclaimed once no unreleased word comes before them.
- A merged silence takes the place of its last link, in `links`, in a tie and against a deadline.
- Each candidate but `start` keeps at least one link, even after `commit`.
