// Takes the same steps in a Lattice and in the model, and compares them.

import lattice { Candidate, Lattice, Link, Refusal, Word }
import random
import ./model { Model, Route }

// There are few words and costs, so that routes often agree and often tie. A `fresh` word is one
// that no other link has, which lets the comparison tell that link from the others.
type Label = silent | yes | no | fresh
type Cost = Int where -2 <= it <= 4
type Margin = Int where 0 <= it <= 6

// How far a time is from the clock.
type Offset = Int where -6 <= it <= 3

// Costs and the margin are multiplied by 2 to this power, so that ties happen at every size. The
// longest route then still has a score in range.
type Scale = Int where 0 <= it <= 53

// A u8 picks one of the current candidates. A link's Offset says when it began, if it has one. A
// catch-up may name the candidate that decides it.
type Step =
  | extend(u8, Label, Cost, Offset?)
  | join(u8, u8, Label, Cost, Offset?)
  | retire(u8)
  | sweep
  | settle
  | commit(u8)
  | set_clock(Offset)
  | catch_up(u8?, Offset)

// The model's routes can double with each step.
type Steps = List<Step> where it.size <= 30

type Pair {
  lattice: Lattice,
  max_links: Int,
  unit: Int,
  candidates: List<Candidate>,
  retired: List<Candidate> = [],  // Those that a catch-up retired.
  model: Model,
  released: List<Word> = [],
  times: List<Int> = [],   // The model's time for each released word.
  earlier_words: Int = 0,  // How many were released before the last call that could release any.
}

const max_candidates = 5
const last_time = 0xffff_ffff

fn Pair.new(max_links: lattice.Capacity, margin: Margin, scale: Scale) -> Pair {
  unit = 1 << scale
  real = Lattice(max_links, max_candidates, margin * unit)
  model = Model { margin: margin * unit }
  Pair { candidates: [real.start], lattice: real, max_links, unit, model }
}

fn Pair.pick(self, number: u8) -> Int { Int(number) % @candidates.size }

fn Pair.word(self, label: Label) -> Word? {
  match label {
    :silent => none
    :yes => 0
    :no => 0xffff_ffff
    :fresh => u32(@model.links_made + 1)
  }
}

fn Pair.time(self, offset: Offset?) -> Int? { @model.clock + try offset }

// What the model expects a call to fail with, if anything. The first that applies is the one.
fn Pair.extend_refusal(self, began: Int?) -> Refusal? {
  if @lattice.link_count() == @max_links { return :pool_full }
  if @candidates.size == max_candidates { return :too_many_candidates }
  @time_refusal(began)
}

fn Pair.join_refusal(self, from: Int, to: Int, cost: Int, began: Int?) -> Refusal? {
  if from == to or @model.endings[to].is_extended { return :already_extended }
  gap = @model.endings[from].cheapest().score + cost - @model.endings[to].cheapest().score
  if @lattice.link_count() == @max_links and gap <= @model.margin { return :pool_full }
  @time_refusal(began)
}

fn Pair.time_refusal(self, began: Int?) -> Refusal? {
  time = try began
  if time > @model.clock { :future_time } else if time < 0 { :time_out_of_range } else { none }
}

fn Pair.extend(edit self, from: Int, word: Word?, cost: Int, began: Int?) {
  expected = @extend_refusal(began)
  candidate = @lattice.extend(@candidates[from], word, cost, began) catch refusal {
    expect expected == refusal
    return
  }

  expect expected is none
  @candidates.push(candidate)
  @model.extend(from, word, cost, began)
}

fn Pair.join(edit self, from: Int, to: Int, word: Word?, cost: Int, began: Int?) {
  expected = @join_refusal(from, to, cost, began)
  @lattice.join(@candidates[from], @candidates[to], word, cost, began) catch refusal {
    expect expected == refusal
    return
  }

  expect expected is none
  @model.join(from, to, word, cost, began)
}

fn Pair.retire(edit self, at: Int) {
  if @candidates.size == 1 {
    expect @lattice.retire(@candidates[at]) fails :last_candidate
  } else {
    @lattice.retire(@candidates.remove(at))
    @model.endings.remove(at)
  }
}

fn Pair.set_clock(edit self, time: Int) {
  if time < @model.clock {
    expect @lattice.set_clock(time) fails :earlier_time
  } else if time > last_time {
    expect @lattice.set_clock(time) fails :time_out_of_range
  } else {
    @lattice.set_clock(time)
    @model.clock = time
  }
}

fn Pair.sweep(edit self) {
  @released.extend(@lattice.sweep())
  @model.sweep()
  @expect_same_after_sweep(timed_by: @best_route())
}

fn Pair.catch_up(edit self, named: Int?, deadline: Int) {
  earlier = @released.size
  decider_at = named else @model.best()
  (decider, route) = (@candidates[decider_at], @model.endings[decider_at].cheapest())
  due = route.due_words(deadline, earlier)
  for at in reverse 0..@candidates.size {
    if not @model.endings[at].cheapest().words[earlier..].starts_with(due) {
      @retired.push(@candidates.remove(at))
      @model.endings.remove(at)
    }
  }

  @model.drop_rivals(deadline, earlier, due)
  @model.sweep()
  if named is none {
    @released.extend(@lattice.catch_up(deadline))
  } else {
    @released.extend(@lattice.catch_up_with(decider, deadline))
  }

  @expect_same_after_sweep(timed_by: route)
  expect @released[earlier..].starts_with(due)
  expect @lattice.score(decider) == route.score
  expect @lattice.pending_stamps(decider).all(stamp => stamp > deadline)
}

fn Pair.settle(edit self) {
  @released.extend(@lattice.settle())
  @model.keep_only_cheapest()
  @expect_same_after_sweep(timed_by: @best_route())
}

fn Pair.commit(edit self, at: Int) {
  @released.extend(@lattice.commit(@candidates[at]))
  @candidates = [@candidates[at]]
  @model.endings = [@model.endings[at]]
  @model.keep_only_cheapest()
  @expect_same_after_sweep(timed_by: @best_route())
  expect @lattice.link_count() <= 1
}

fn Pair.best_route(self) -> Route { @model.endings[@model.best()].cheapest() }

fn Pair.time_new_words(edit self, route: Route) {
  @earlier_words = @times.size
  for stamp in route.stamps()[@earlier_words..@released.size] {
    @times.push(max(stamp, @times.last() else 0))
  }
}

fn Pair.expect_same_after_sweep(edit self, timed_by: Route) {
  expect @released == @model.shared_words()
  @time_new_words(timed_by)
  @expect_same_routes()
  expect @lattice.link_count() == @model.links_needed(@reclaimed().size)
  expect @lattice.repeated_words == 0 or @model.has_uneven_join()
}

// The released words that are no longer on any link.
fn Pair.reclaimed(self) -> List<Word> { @released[..@released.size - @lattice.repeated_words] }

// The lowest score of each different wording.
fn cheapest_wordings(routes: [(List<Word>, Int)]) -> Map<List<Word>, Int> {
  var lowest = Map<List<Word>, Int>()
  for (words, score) in routes { lowest[words] = min(score, lowest.get(words) else score) }
  lowest
}

// Follows the lattice's links, as a caller would, to spell out every route to each node.
fn routes_by_node(real: Lattice, reclaimed: List<Word>) -> Map<Int, List<(List<Word>, Int)>> {
  var routes = Map<Int, List<(List<Word>, Int)>>()
  routes[0] = [(reclaimed, 0)]
  for link in real.links() {
    before = routes.get(link.from) else panic("a link leaves a node that nothing leads to")
    after = before.map(((words, score)) => {
      (if link.word is some(word) { words + [word] } else { words }, score + link.cost)
    })

    routes.get_or_insert(link.to, []).append(after)
  }

  routes
}

fn Pair.expect_same_routes(self) {
  routes = routes_by_node(@lattice, @reclaimed())
  for at, candidate in @candidates {
    found = routes.get(@lattice.node_of(candidate)) else panic("a candidate has no route")
    expected = @model.endings[at].routes.map(route => (route.words, route.score))
    expect cheapest_wordings(found) == cheapest_wordings(expected)
  }
}

fn Pair.expect_same_cheapest(self) {
  expect @lattice.candidate_count() == @candidates.size and @lattice.clock == @model.clock
  expect @lattice.links().all(link => link.stamp <= @model.clock)
  expect not @retired.any(candidate => @lattice.has(candidate))
  for at, candidate in @candidates {
    cheapest = @model.endings[at].cheapest()
    expect @lattice.score(candidate) == cheapest.score
    expect @released + @lattice.pending_words(candidate) == cheapest.words
    expect @lattice.pending_stamps(candidate) == cheapest.stamps()[@released.size..]
  }

  expect @lattice.best() == @candidates[@model.best()]
  expect @lattice.released_times().map(time => Int(time)) == @times[@earlier_words..]
}

fn Pair.nodes(self) -> List<(Candidate, Int)> {
  @candidates.map(candidate => (candidate, @lattice.node_of(candidate)))
}

// The numbers that a caller was given earlier still mean the same nodes.
fn Pair.expect_same_numbers(self, nodes: [(Candidate, Int)], links: [Link]) {
  expect @lattice.links().starts_with(links)
  for (candidate, node) in nodes {
    expect not @lattice.has(candidate) or @lattice.node_of(candidate) == node
  }
}

fn Pair.take_steps(edit self, steps: [Step]) {
  for step in steps {
    (nodes, links) = (@nodes(), @lattice.links())
    match step {
      :extend(from, label, cost, began) =>
        @extend(@pick(from), @word(label), cost * @unit, @time(began))
      :join(from, to, label, cost, began) =>
        @join(@pick(from), @pick(to), @word(label), cost * @unit, @time(began))
      :retire(at) => @retire(@pick(at))
      :sweep => @sweep()
      :catch_up(named, offset) => @catch_up(named.map(at => @pick(at)), @model.clock + offset)
      :settle => @settle()
      :commit(at) => @commit(@pick(at))
      :set_clock(offset) => @set_clock(@model.clock + offset)
    }

    @expect_same_cheapest()
    if step is not :sweep | :catch_up(_, _) | :settle | :commit(_) {
      @expect_same_numbers(nodes, links)
    }
  }
}

fn Pair.run(edit self, steps: [Step]) {
  @take_steps(steps)
  @sweep()
}

test "it agrees with the model on any steps" (steps: Steps, margin: Margin, scale: Scale) {
  var pair = Pair(max_links: each(2, 4, 30), margin: margin, scale: each(0, scale))

  // Steps then reach past either end of the clock's range.
  pair.set_clock(each(0, last_time - 6))
  pair.run(steps)
}

fn draw_labels(edit rng: random.Rng) -> List<Label> {
  List.filled_by(rng.between(1, 4), _ => Label.all[rng.below(Label.all.size)])
}

// A search begins with these, so that no link's time is below 0. It counts on each being accepted.
const head_start: List<Step> = [:set_clock(3), :set_clock(3)]

// With a lag of 0 no link is given a time. Otherwise most are, so stamps often fall along a route.
fn draw_began(edit rng: random.Rng, max_lag: Int) -> Offset? {
  if max_lag > 0 and rng.chance(0.8) { Offset(-rng.between(0, max_lag)) } else { none }
}

// Generated steps seldom go deep, so these move forward as a search does. A frame makes a few
// candidates, joins more links to them and retires the ones before.
fn frame_steps(
  edit rng: random.Rng,
  labels: [Label],
  max_lag: Int,
  width: Int,
  next_width: Int,
) -> List<Step> {
  var steps = List<Step>()
  for to in width..width + next_width {
    steps.push(:set_clock(rng.between(0, 2)))
    (from, said) = (u8(rng.below(width)), labels[rng.below(labels.size)])
    steps.push(:extend(from, said, rng.between(-2, 4), draw_began(edit rng, max_lag)))
    if rng.chance(0.5) {
      steps.push(:set_clock(rng.between(0, 1)))
      label = labels[rng.below(labels.size)]
      began = draw_began(edit rng, max_lag)
      steps.push(:join(u8(rng.below(to)), u8(to), label, rng.between(-2, 4), began))
    }
  }

  for _ in 0..width { steps.push(:retire(0)) }
  if rng.chance(0.4) { steps.push(:sweep) }
  steps
}

fn search_steps(edit rng: random.Rng, frames: Int, max_lag: Int) -> List<Step> {
  labels = draw_labels(edit rng)
  var steps: List<Step> = head_start, width = 1
  for _ in 0..frames {
    next_width = rng.between(1, min(3, max_candidates - width))
    steps.append(frame_steps(edit rng, labels, max_lag, width, next_width))
    if rng.chance(0.1) { steps.push(:settle) }
    width = next_width
  }

  steps
}

test "it agrees with the model on searches that split and rejoin" (seed: u32) {
  max_lag = each(0, 6)
  var rng = random.new(seed)
  for _ in 0..10 {
    margin = rng.between(0, 6)
    steps = search_steps(edit rng, frames: 10, max_lag: max_lag)
    for scale in [0, rng.between(1, 53)] {
      var pair = Pair(max_links: 100, margin: margin, scale: scale)
      pair.run(steps)
    }
  }
}

// A catch-up may retire candidates, so each frame is drawn for those that are left.
test "it agrees with the model on searches that catch up" (seed: u32) {
  (max_lag, names_decider) = (each(0, 6), each(false, true))
  var rng = random.new(seed)
  for _ in 0..10 {
    var pair = Pair(max_links: 100, margin: rng.between(0, 6), scale: 0)
    pair.take_steps(head_start)
    labels = draw_labels(edit rng)
    for _ in 0..10 {
      width = pair.candidates.size
      next_width = rng.between(1, min(3, max_candidates - width))
      pair.take_steps(frame_steps(edit rng, labels, max_lag, width, next_width))
      named = if names_decider { some(u8(rng.below(next_width))) } else { none }
      if rng.chance(0.6) { pair.take_steps([:catch_up(named, rng.between(-6, 0))]) }
    }
  }
}
