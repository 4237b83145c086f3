// Stores the competing word sequences of a streaming search in a fixed pool of scored links.
//
// A route is a chain of links, and its score is the sum of their costs. Lower is better.

pub module

part releasing, terms, proofs/lattice

import ./agreement { all_begin_with, all_go_on_with, needed_links_lead_on, share_at_most }
import ./candidates { Candidates, Slot }
import ./collector { Collector, keeps_routes }
import ./due { Due }
import ./pool { Pool, Route, as_stamps, as_words, is_close, without_first }
import ./transcript { Transcript, are_timed, rise_between }

pub type Candidate = candidates.Candidate
pub type Margin = collector.Margin
pub type Score = pool.Score
pub type Time = pool.Time
pub type Word = pool.Word

// A commit leaves one candidate and up to one link, and going on takes another of each. Links,
// nodes and candidates are numbered in 32 bits.
pub type Capacity = Int where 2 <= it < 0xffff_ffff

// Tells one lattice's candidates from another's.
pub type Id = Int where 0 <= it <= 0xffff_ffff

// Why a call was refused. The lattice is then as it was before the call.
pub type Refusal =
  | pool_full
  | too_many_candidates
  | retired
  | last_candidate
  | already_extended
  | score_out_of_range
  | foreign_candidate
  | earlier_time
  | future_time
  | time_out_of_range

Refusal is Shown {
  fn text(self) -> Text {
    match self {
      :pool_full => "the pool already holds max_links links"
      :too_many_candidates => "there are already max_candidates candidates"
      :retired => "the candidate has been retired"
      :last_candidate => "the last candidate can't be retired"
      :already_extended => "a link can't join a candidate that it or another link leaves"
      :score_out_of_range => "the score would be more than 2^60 from zero"
      :foreign_candidate => "the candidate is from a lattice with another id"
      :earlier_time => "the clock can't be set to an earlier time"
      :future_time => "a link's time can't be later than the clock"
      :time_out_of_range => "a time must be from 0 to 2^32 - 1"
    }
  }
}

// A link as `links` reports it. Every route begins at node 0, and the cost of a link from there
// includes what has been released before it. A merged silence has the stamp of its last link.
pub data Link { from: Int, to: Int, word: Word?, cost: Int, stamp: Time = 0 }

pub type Lattice {
  pool: Pool,
  candidates: Candidates,
  collector: Collector,
  transcript: Transcript,

  // A route may cost this much more than the best one to the same candidate, and be kept.
  pub readonly margin: Margin,

  // The first candidate, which has no words and a score of 0. Retire it like any other.
  pub readonly start: Candidate,

  // A new link is stamped with this, unless it's given a time. Only `set_clock` moves it.
  pub readonly clock: Time = 0,

  // Every route in `links` begins with this many words that have been released already. It's 0
  // unless routes of different lengths have rejoined, and the word after that repeats one of
  // theirs.
  pub readonly repeated_words: Size = 0,
}
  claim @candidates.fit(@pool), @candidates.count() >= 1
  claim @pool.capacity() >= 2, @candidates.slots.size >= 2
  claim @pool.is_stamped_by(@clock)
  claim every slot in @candidates.slots {
    if slot.is_current() { @pool.best_route(slot.node).words().size >= @repeated_words }
  }

// Allocates all the memory that the lattice will use. If you have several lattices, give each its
// own id, since those with the same id may take each other's candidates for their own.
//
// The capacities are from 2 to 2^32 - 2, the margin from 0 to 2^60, and the id from 0 to 2^32 - 1.
// A value outside its range stops the program.
pub fn Lattice.new(
  max_links: Capacity,
  max_candidates: Capacity,
  margin: Margin,
  id: Id = 0,
) -> Lattice {
  claim result.limits() == (max_links, max_candidates, margin), result.id() == id
  claim result.link_count() == 0, result.candidate_count() == 1
  claim result.score(result.start) == 0, result.pending(result.start).is_empty()
  claim not result.is_extended(result.start), result.clock == 0
  claim result.released_times().is_empty(), result.last_time() == 0

  var table = Candidates(max_candidates, lattice_id: u32(id))
  start = table.add(pool.origin)
  Lattice {
    pool: Pool(max_links),
    candidates: table,
    collector: Collector(max_links),
    transcript: Transcript(max_links),
    margin,
    start,
  }
}

// Moves the clock on, or leaves it where it is. Its unit is yours to choose, and a time above
// 2^32 - 1 is refused.
pub fn Lattice.set_clock(edit self, time: Int) fails Refusal {
  claim never allocates
  claim if time < old @clock {
    fails :earlier_time
  } else if time >= 1 << 32 {
    fails :time_out_of_range
  } else {
    succeeds
  }

  claim identical(self, if fails { old self } else { Lattice { ..old self, clock: time } })

  if time < @clock { fail :earlier_time }
  @clock = Time.of(time) else fail :time_out_of_range
}

// Returns a new candidate, whose routes are those of `from` with one more link. A link may have no
// word, as for a pause. `from` stays a candidate until it's retired.
//
// The link is stamped with the time when it `began`, or with the clock if that's left out. It can't
// be below 0 or later than the clock, but may be earlier than the stamps before it.
pub fn Lattice.extend(
  edit self,
  from: Candidate,
  word: Word?,
  cost: Int,
  began: Int? = none,
) -> Candidate fails Refusal {
  spec is_possible = (old self).can_extend(from, cost)

  claim never allocates
  claim if fails { identical(self, old self) }
  claim succeeds == (is_possible and @time_refusal(began) is none)
  claim (fails :future_time) == (is_possible and @time_refusal(began) == :future_time)
  claim (fails :time_out_of_range) == (is_possible and @time_refusal(began) == :time_out_of_range)
  claim if succeeds {
    @has(result) and @score(result) == (old self).score(from) + cost
  }

  claim if succeeds {
    not (old self).has(result) and not (old self).has_retired(result)
  }

  claim if succeeds {
    @pending(result) == (old self).pending(from) + as_words(word)
      and @stamps(result) == (old self).stamps(from) + as_stamps(word, began else @clock)
  }

  claim if succeeds { @leaves_others_alone(old self, except: result) }
  claim if succeeds { @gains_link(old self, from, result, word, cost, began) }
  claim if succeeds { @has_just_extended(old self, from) }

  source = @look_up(from).node
  score = add_cost(@pool.score(source), cost)
  if @pool.is_full() { fail :pool_full }
  if @candidates.is_full() { fail :too_many_candidates }
  stamp = @stamp_for(began)

  @candidates.mark_extended(from)
  @candidates.add(@pool.add_node(source, word, stamp, score))
}

// Adds a link between two candidates, so that routes rejoin. Make all the links into a candidate
// before any link out of it. It's stamped as in `extend`.
pub fn Lattice.join(
  edit self,
  from: Candidate,
  to: Candidate,
  word: Word?,
  cost: Int,
  began: Int? = none,
) fails Refusal {
  spec is_possible = (old self).can_join(from, to, cost)

  claim never allocates
  claim if fails { identical(self, old self) }
  claim succeeds == (is_possible and @time_refusal(began) is none)
  claim (fails :future_time) == (is_possible and @time_refusal(began) == :future_time)
  claim (fails :time_out_of_range) == (is_possible and @time_refusal(began) == :time_out_of_range)
  claim if succeeds {
    not (old self).is_extended(to) and @has_just_extended(old self, from)
  }

  claim if succeeds {
    @score(to) == min((old self).score(to), (old self).score(from) + cost)
  }

  // On a tie, the words stay as they were.
  claim if succeeds {
    @pending(to)
      == if @score(to) < (old self).score(to) {
        (old self).pending(from) + as_words(word)
      } else {
        (old self).pending(to)
      }
  }

  claim if succeeds {
    @stamps(to)
      == if @score(to) < (old self).score(to) {
        (old self).stamps(from) + as_stamps(word, began else @clock)
      } else {
        (old self).stamps(to)
      }
  }

  claim if succeeds { @leaves_others_alone(old self, except: to) }
  claim if succeeds {
    if (old self).score(from) + cost <= @score(to) + @margin {
      @gains_link(old self, from, to, word, cost, began)
    } else {
      @pool.links() == (old @pool).links()
    }
  }

  // A foreign `to` is refused as such, even if `from` is retired.
  @refuse_if_foreign(to)
  source = @look_up(from).node
  target = @look_up(to)

  // A late link could close a loop, or leave the scores that were built on `to` too high.
  if target.is_extended or from == to { fail :already_extended }
  score = add_cost(@pool.score(source), cost)

  proof pool.links_begin_at_origin(@pool)  // So the target isn't the origin.

  // A link that's already beyond the margin would go at the next sweep, so it needs no room. But
  // its time still has to be valid, and a full pool has no slot for `add_link` to write it in.
  is_full = @pool.is_full()
  if is_full and is_close(score - @pool.score(target.node), @margin) { fail :pool_full }
  stamp = @stamp_for(began)
  if not is_full {
    @pool.add_link(pool.Link { from: source, to: target.node, word, stamp, score }, @margin)
  }

  @candidates.mark_extended(from)
}

// Gives up a candidate. Its routes live on in the candidates that they were extended to.
pub fn Lattice.retire(edit self, candidate: Candidate) fails Refusal {
  claim never allocates
  claim succeeds == ((old self).has(candidate) and (old self).candidate_count() != 1)
  claim if fails { identical(self, old self) } else { @has_retired(candidate) }
  claim @leaves_others_alone(old self, except: candidate)
  claim identical(@pool, old @pool)

  _ = @look_up(candidate)  // Refuses one that isn't current.

  // With no candidate there would be nothing to extend, and the waiting words would be lost.
  if @candidates.count() == 1 { fail :last_candidate }
  @candidates.remove(candidate)
}

// The next five calls release words, and lend the caller the buffer that holds them. A call that
// returns a place like that can't have claims, so theirs are in proved.stet. It's also expanded in
// its caller, who would have to prove Lattice's claims if it edited a field. So each just lists its
// steps, which are in releasing.stet and do all the editing.

// Frees each link that has no route within the margin of the best route to the same candidate.
// Then releases the opening words that all the remaining routes share, and frees their links too.
// Each word is returned once, in a buffer that the next call reuses.
//
// Two silent links in a row also become one, unless the node between them has another link or is a
// candidate's.
pub fn Lattice.sweep(edit self) -> edit [Word] {
  @collect(decider: @best())
  @released_words()
}

// Decides the disputes that are as old as a deadline, such as the clock less two seconds, and then
// sweeps. The best candidate's pending words are due, up to the last that's stamped at or before
// it, and the released words begin with them.
//
// It retires each candidate whose pending words don't begin with the due ones. A rival is any link
// into a node but the best. One is kept only if it's stamped after the deadline, and the cheapest
// route that ends with it has all the due words. The other candidates keep their scores and words.
//
// If some candidates have heard less of the speech than others, use `catch_up_with`.
pub fn Lattice.catch_up(edit self, deadline: Int) -> edit [Word] {
  decider = @best()
  @enforce_deadline(decider, deadline)
  @collect(decider)
  @released_words()
}

// Catches up with `decider` in the best candidate's place. The due words are its own, and every
// released word is timed from its cheapest route. The best is kept or retired like any other.
//
// Name the cheapest of the candidates that have heard the most.
pub fn Lattice.catch_up_with(edit self, decider: Candidate, deadline: Int) -> edit [Word]
    fails Refusal {
  _ = @look_up(decider)  // Refuses one that isn't current.
  @enforce_deadline(decider, deadline)
  @collect(decider)
  @released_words()
}

// Keeps only the cheapest route to each candidate, whatever the margin, and then sweeps.
//
// Once routes with different words have rejoined, more speech can't change the gap between them. If
// it's within the margin, `sweep` keeps both, and every later word waits. `catch_up` decides just
// the old disputes, and this decides them all, as when the pool is full. It changes no candidate's
// score or cheapest words.
pub fn Lattice.settle(edit self) -> edit [Word] {
  @drop_rivals()
  @sweep()
}

// Retires every other candidate, and releases all the pending words of this one, as at the end of
// a speech. The search can go on from it, with at most one link of the pool in use.
pub fn Lattice.commit(edit self, candidate: Candidate) -> edit [Word] fails Refusal {
  @retire_all_but(candidate)
  @settle()
}

// A time for each word that the last accepted sweep, catch-up, settle or commit returned. It's the
// word's stamp on the cheapest route to the candidate that the call named, or else to the best. If
// the word that was released before it had a later time, it takes that.
pub fn Lattice.released_times(self) -> [Time] { @transcript.released_times() }

// Whether a candidate is current, which it is until it's retired. One from a lattice with another
// id never is.
pub fn Lattice.has(self, candidate: Candidate) -> Bool { @candidates.get(candidate) is not none }

// The score of the cheapest route to a candidate, counted from the start of the stream.
pub fn Lattice.score(self, candidate: Candidate) -> Score fails Refusal {
  @pool.score(@look_up(candidate).node)
}

// The words on the cheapest route to a candidate that haven't been released. They may yet change.
pub fn Lattice.pending_words(self, candidate: Candidate) -> List<Word> fails Refusal {
  claim succeeds == @has(candidate)
  claim if succeeds { result == @pending(candidate) }

  var words = @pool.best_words(@look_up(candidate).node)
  words.remove_range(0, @repeated_words)
  words
}

// The stamp of each of a candidate's pending words.
pub fn Lattice.pending_stamps(self, candidate: Candidate) -> List<Time> fails Refusal {
  claim succeeds == @has(candidate)
  claim if succeeds {
    result == @stamps(candidate) and result.size == @pending(candidate).size
  }

  claim if succeeds { are_no_later(result, @clock) }

  proof route_has_no_later_stamp(@pool, @best_route(candidate), @clock)
  var stamps = @pool.best_stamps(@look_up(candidate).node)
  stamps.remove_range(0, @repeated_words)
  stamps
}

// The candidate with the lowest score, or the oldest of them if there's a tie. Scores compare
// fairly only between candidates that have heard the same speech.
pub fn Lattice.best(self) -> Candidate {
  claim @has(result), @is_best(result)
  claim every other: Candidate {
    if @has(other) { @score(result) <= @score(other) }
  }

  @candidates.min_by(node => @pool.score(node)) else panic("the last candidate is never retired")
}

// Copies out the links, for rescoring or for showing alternatives. Every link into a node is listed
// before every link out of it. The nodes' numbers last only as long as `node_of` says.
pub fn Lattice.links(self) -> List<Link> {
  claim result.size == @link_count()
  claim every at, link in result { link.stamp == @pool.links()[at].stamp <= @clock }

  @pool.links().map(link => Link {
    from: link.from,
    to: link.to,
    word: link.word,
    cost: link.score - @pool.score(link.from),
    stamp: link.stamp,
  })
}

// The node in `links` where a candidate's routes end.
//
// The number lasts until the next accepted `sweep`, `catch_up`, `catch_up_with`, `settle` or
// `commit`, even one that releases nothing. It may then mean another node, so ask again for both
// the number and the links.
pub fn Lattice.node_of(self, candidate: Candidate) -> Int fails Refusal { @look_up(candidate).node }

pub fn Lattice.link_count(self) -> Int { @pool.link_count }

pub fn Lattice.candidate_count(self) -> Int { @candidates.count() }

// Finds a candidate, and refuses one that isn't current.
fn Lattice.look_up(self, candidate: Candidate) -> Slot fails Refusal {
  @refuse_if_foreign(candidate)
  @candidates.get(candidate) else fail :retired
}

fn Lattice.refuse_if_foreign(self, candidate: Candidate) fails Refusal {
  if @candidates.is_foreign(candidate) { fail :foreign_candidate }
}

// Call this after the other checks, since any other refusal comes first.
fn Lattice.stamp_for(self, began: Int?) -> Time fails Refusal {
  stamp = began else return @clock
  if stamp > @clock { fail :future_time }
  Time.of(stamp) else fail :time_out_of_range
}

fn add_cost(score: Score, cost: Int) -> Score fails Refusal {
  if cost < -pool.max_score - score or cost > pool.max_score - score { fail :score_out_of_range }
  score + cost
}
