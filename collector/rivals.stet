// Decides disputes, for a settle or a catch-up. A rival is any link into a node but its best.

part of collector

// Frees every link into a node but the best, which leaves one route to each candidate.
pub fn Collector.drop_rivals(edit self, edit graph: Pool, edit ends: Candidates) {
  proved require ends.fit(graph)
  claim keeps_routes(old graph, old ends, graph, ends, only_the_cheapest, erased: 0)
  claim graph.has_no_rivals(), graph.has_no_later_stamp(old graph)

  var kept_count = 0
  for id, link in graph.links() {
    invariant every i in @kept[..kept_count] {
      i < id and graph.best_link(graph.links()[i].to) == i
    }

    invariant every i in 0..id {
      if graph.best_link(graph.links()[i].to) == i { @kept[..kept_count].has(u32(i)) }
    }

    @kept[kept_count] = u32(id)
    kept_count += Int(graph.best_link(link.to) == id)
  }

  new_ids = @keep_only(0, kept_count, edit graph, edit ends)
  prove every slot in (old ends).slots {
    if slot.is_current() {
      graph.keeps_routes(new_ids[slot.node], old graph, slot.node, only_the_cheapest, 0)
    }
  } by {
    settling_keeps_best_route(old graph, graph, @kept[..kept_count], new_ids, slot.node)
  }
}

// Retires the candidates whose cheapest routes don't say the due words.
pub fn Collector.retire_astray(edit self, graph: Pool, edit ends: Candidates, due: Due) {
  proved require ends.fit(graph)
  claim due.are_owed(graph, @owed), ends.is_part_of(old ends), ends.fit(graph)
  claim every index, slot in (old ends).slots {
    ends.slots[index].is_current()
      == (slot.is_current() and due.is_said(graph.best_route(slot.node).words()))
  }

  due.find_owed(graph, edit @owed)
  ends.retain(slot => @owed[slot.node] == 0)
}

// Then frees the rivals that the deadline doesn't spare. Those beyond the margin go too, as they
// would in the sweep that follows, since `compact` can't keep one at any distance.
pub fn Collector.drop_overdue(
  edit self,
  edit graph: Pool,
  edit ends: Candidates,
  due: Due,
  margin: Margin,
) {
  proved require ends.fit(graph), due.are_owed(graph, @owed)
  claim keeps_routes(old graph, old ends, graph, ends, only_the_cheapest, erased: 0)
  claim every route: Route {
    if graph.has_route(route) {
      route == graph.best_route(route.end()) or due.is_said(route.words())
    }
  }

  claim keeps_spared_routes(old graph, old ends, graph, ends, due, margin)
  claim graph.has_no_later_stamp(old graph)

  var kept_count = 0
  for id, link in graph.links() {
    invariant is_rising(@kept[..kept_count])
    invariant every i in @kept[..kept_count] {
      i < id and graph.excess(graph.links()[i]) <= margin and is_best_or_spared(graph, due, i)
    }

    invariant every i in 0..id {
      if graph.best_link(graph.links()[i].to) == i { @kept[..kept_count].has(u32(i)) }
    }

    invariant every i in 0..id {
      rival = graph.links()[i]
      if due.should_spare(graph, rival) and graph.excess(rival) <= margin {
        @kept[..kept_count].has(u32(i))
      }
    }

    proof spares_just_those(due, graph, @owed, link)
    is_close = graph.is_close(link.score, link.to, margin)
    @kept[kept_count] = u32(id)
    kept_count += Int(graph.best_link(link.to) == id or (is_close and due.spares(link, @owed)))
  }

  new_ids = @keep_only(0, kept_count, edit graph, edit ends)
  prove every slot in (old ends).slots {
    if slot.is_current() {
      graph.keeps_routes(new_ids[slot.node], old graph, slot.node, only_the_cheapest, 0)
    }
  } by {
    settling_keeps_best_route(old graph, graph, @kept[..kept_count], new_ids, slot.node)
  }

  prove every route: Route {
    if graph.has_route(route) {
      route == graph.best_route(route.end()) or due.is_said(route.words())
    }
  } by {
    detours_say_due_words(old graph, graph, @kept[..kept_count], new_ids, due, route)
  }

  prove keeps_spared_routes(old graph, old ends, graph, ends, due, margin) by {
    prove every route: Route {
      if (old graph).is_within(route, route.end(), margin) and due.spares_route(old graph, route) {
        graph.offers(route.words(), new_ids[route.end()], (old graph).detour(route))
      }
    } by {
      deadline_spares_route(old graph, graph, @kept[..kept_count], new_ids, due, margin, route)
      pool.compaction_keeps_route(old graph, graph, @kept[..kept_count], new_ids, route)
    }
  }
}

// A margin for claims, which no route is within.
const only_the_cheapest = -1

// Each candidate has a route that's no worse for each that was within the margin and is spared.
pub spec fn keeps_spared_routes(
  was: Pool,
  old_ends: Candidates,
  now: Pool,
  ends: Candidates,
  due: Due,
  margin: Int,
) -> Bool {
  ends.are_same_as(old_ends) and every index, slot in ends.slots {
    every route: Route {
      if slot.is_current()
          and was.is_within(route, old_ends.slots[index].node, margin)
          and due.spares_route(was, route) {
        now.offers(route.words(), slot.node, was.detour(route))
      }
    }
  }
}
