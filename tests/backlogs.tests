// Draws long backlogs of many shapes, and limits the work of sweeping each and the room that's left
// in use.

import lattice { Candidate, Lattice, Word }
import random
import tasks

const width = 3
const long_stretch = 4_000

// A link into one of a frame's candidates, from one of the frame before.
type Arrival { from: Int, is_silent: Bool }

// The links into each candidate of a frame. Few are silent, so that routes often agree for long.
fn draw_frame(edit rng: random.Rng) -> List<List<Arrival>> {
  silence = if rng.chance(0.5) { 0.0 } else { 0.3 }
  List.filled_by(width, to => {
    sources = if rng.chance(0.5) { [to, rng.below(width)] } else { [rng.below(width), to] }
    sources[..rng.between(1, 2)].map(from => Arrival { from, is_silent: rng.chance(silence) })
  })
}

fn add_frame(
  edit routes: Lattice,
  current: [Candidate],
  frame: [List<Arrival>],
  word: Word,
) -> List<Candidate> {
  routes.set_clock(routes.clock + 1)
  var next = List<Candidate>()
  for to, arrivals in frame {
    for arrival in arrivals {
      said = if arrival.is_silent { none } else { some(word) }
      if next.size == to {
        next.push(routes.extend(current[arrival.from], said, 0))
      } else {
        routes.join(current[arrival.from], next[to], said, 0)
      }
    }
  }

  for candidate in current { routes.retire(candidate) }
  next
}

// A backlog is a few stretches. Each has one frame, once or many times over, and says one word,
// two in turn, or a new one each time.
fn draw_backlog(edit rng: random.Rng) -> Lattice {
  stretches = 3
  var routes = Lattice(width + stretches * long_stretch * 2 * width, 2 * width, margin: 0)
  var current = List.filled_by(width, _ => routes.extend(routes.start, none, 0))
  routes.retire(routes.start)
  for _ in 0..stretches {
    frame = draw_frame(edit rng)
    period = [1, 2, long_stretch][rng.below(3)]
    for at in 0..if rng.chance(0.5) { 1 } else { long_stretch } {
      current = add_frame(edit routes, current, frame, Word(at % period))
    }
  }

  routes
}

test "a sweep's work is in proportion to the links, whatever the routes say" (seed: u32) {
  var rng = random.new(seed)
  var routes = draw_backlog(edit rng)
  best = routes.best()
  words = routes.pending_words(best)

  // A test measures this in steps, so it doesn't depend on the machine.
  limits = tasks.Limits { cpu: :total(1ms + 1us * routes.link_count()) }
  released = tasks.isolated(limits: limits, () => {
    var swept = copy routes
    copy swept.sweep() + swept.settle() + swept.commit(best)
  })

  expect released == words
}

test "a catch-up's work is in proportion to the links, wherever the deadline falls" (seed: u32) {
  var rng = random.new(seed)
  routes = draw_backlog(edit rng)
  best = routes.best()
  deadline = rng.between(-1, routes.clock)
  limits = tasks.Limits { cpu: :total(1ms + 1us * routes.link_count()) }
  (released, after) = tasks.isolated(limits: limits, () => {
    var caught_up = copy routes
    words = copy caught_up.catch_up(deadline)
    (words, caught_up)
  })

  expect released + after.pending_words(best) == routes.pending_words(best)
  expect after.pending_stamps(best).all(stamp => stamp > deadline)
}

test "a settled silence takes little room, however long it is and whatever came before" (
  seed: u32,
) {
  var rng = random.new(seed)
  var routes = Lattice(max_links: 200, max_candidates: 2 * width, margin: 0)
  var current = List.filled_by(width, word => routes.extend(routes.start, Word(word), 0))
  routes.retire(routes.start)
  for word in 0..rng.below(5) {
    current = add_frame(edit routes, current, draw_frame(edit rng), Word(word))
  }

  // Each candidate's cheapest route is its own, so that the dispute lasts.
  for _ in 0..500 {
    frame = List.filled_by(width, to => {
      [to, rng.below(width)].map(from => Arrival { from, is_silent: true })
    })

    current = add_frame(edit routes, current, frame, word: 0)
    if routes.link_count() > 100 {
      _ = routes.settle()
      with_words = routes.links().count(link => link.word is not none)
      expect routes.link_count() - with_words <= with_words + 2 * width
    }
  }
}
