# Notes

## Open questions
None.

## Rules that must always hold
1. The cheapest route to every current candidate survives, with its words and its exact score.
2. A sweep drops a link when, and only when, no route through it comes within the margin of the best
   route to the same candidate. Merging a silence, or freeing the links of released words, drops no route.
3. A sweep releases exactly the opening words that all remaining routes share. A released word is never
   retracted or handed out twice.
4. A catch-up releases the due words, which are its decider's pending words up to the last one that's
   stamped at or before the deadline. It keeps just the candidates whose pending words begin with them,
   and so always the decider. The decider is the candidate that the caller named, or else the best, and a
   catch-up that names none is never refused. It ends with a sweep of what it leaves.
5. Every released word has one time, and those times never go backward.
6. The clock never goes backward. A link is stamped with exactly the time that it was given, or else with
   the clock. That stamp never changes, and is never later than the clock.
7. A call that's refused changes nothing. A retired candidate, a candidate from a lattice with another id
   and a time out of range are always refused.
8. Memory is fixed when the lattice is made, so a catch-up and `released_times` allocate nothing either.
   What's dropped or released can be used again, and after `commit` there's always room to extend.
9. A sweep's or a catch-up's time grows about in proportion to the links and candidates, whatever the
   routes say.

## Other rules
- Routes agree if their words do, even on different links. A link with no word doesn't count.
- A route remains if each of its links does, even if its detours add up to more than the margin.
- Of equally cheap links into a node, the first that was added is the best. A merged silence takes the
  place of its last link, in such a tie, in `links` and against a deadline.
- A released word stays in the pool while its link is also a later word of another route.
  `repeated_words` counts those, and `settle` frees them. If no word is due, a catch-up spares every rival
  that's stamped after the deadline, even one whose route is still short of them.
- Links with no word are reclaimed once no unreleased word comes before them. But each candidate other
  than `start` keeps at least one link, even after `commit`.
- A new refusal may be added, so a caller that lists every case of `Refusal` may need another arm.
