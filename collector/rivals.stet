// Decides disputes, for a settle or a catch-up. A rival is any link into a node but its best.

part of collector

// Frees every link into a node but the best, which leaves one route to each candidate.
pub fn Collector.drop_rivals(edit self, edit graph: Pool, edit ends: Candidates) {
  proved require ends.fit(graph)
  claim keeps_routes(old graph, old ends, graph, ends, only_the_cheapest, erased: 0)
  claim graph.has_no_rivals(), graph.has_no_later_stamp(old graph)

  kept_count = list_best_and_spared(edit @kept, graph, _ => false)
  spec kept = @kept[..kept_count]
  new_ids = @keep_only(0, kept_count, edit graph, edit ends)
  proof dropping_rivals_keeps_best_routes(old graph, old ends, graph, ends, kept, new_ids)
}

// Retires the candidates whose cheapest routes don't say the due words.
pub fn Collector.retire_astray(edit self, graph: Pool, edit ends: Candidates, due: Due) {
  proved require ends.fit(graph)
  claim due.are_owed(graph, @owed), ends.is_part_of(old ends), ends.fit(graph)
  claim every index, slot in (old ends).slots {
    ends.slots[index].is_current()
      == (slot.is_current() and due.is_said(graph.best_route(slot.node).words()))
  }

  due.find_owed(graph, edit @owed)
  ends.retain(slot => @owed[slot.node] == 0)
}

// Frees the rivals that a deadline doesn't spare. Those beyond the margin go too, as they would in
// the sweep that follows, since `compact` can't keep one at any distance.
//
// Call `retire_astray` first, which finds what each route owes.
pub fn Collector.drop_overdue(
  edit self,
  edit graph: Pool,
  edit ends: Candidates,
  due: Due,
  margin: Margin,
) {
  proved require ends.fit(graph), due.are_owed(graph, @owed)
  claim keeps_routes(old graph, old ends, graph, ends, only_the_cheapest, erased: 0)
  claim every route: Route {
    if graph.has_route(route) {
      route == graph.best_route(route.end()) or due.is_said(route.words())
    }
  }

  claim keeps_spared_routes(old graph, old ends, graph, ends, due, margin)
  claim graph.has_no_later_stamp(old graph)

  kept_count = list_best_and_spared(edit @kept, graph, rival => {
    is_close(rival.score - graph.score(rival.to), margin) and due.spares(rival, @owed)
  })

  spec kept = @kept[..kept_count]

  // The code goes by what each route owes, and the claims by its words. They spare the same rivals.
  prove lists_spared(kept, graph, due, margin) by {
    prove every link in graph.links() {
      due.spares(link, @owed) == due.should_spare(graph, link)
    } by {
      spares_just_those(due, graph, @owed, link)
    }
  }

  new_ids = @keep_only(0, kept_count, edit graph, edit ends)
  proof dropping_rivals_keeps_best_routes(old graph, old ends, graph, ends, kept, new_ids)
  proof deadline_keeps_spared_routes(old graph, old ends, graph, ends, kept, new_ids, due, margin)
}

// Lists the best link into each node, and the rivals that pass a test. Returns how many there are.
inline fn list_best_and_spared(
  edit kept: [LinkId],
  graph: Pool,
  is_spared: fn(Link) -> Bool,
) -> Size {
  claim result <= kept.size and lists_best_and(is_spared, kept[..result], graph, graph.link_count)

  var kept_count = 0
  for id, link in graph.links() {
    invariant 0 <= kept_count <= kept.size
      and lists_best_and(is_spared, kept[..kept_count], graph, id)

    append_if(graph.best_link(link.to) == id or is_spared(link), id, edit kept, edit kept_count)
  }

  kept_count
}

// A margin for claims, which no route is within.
const only_the_cheapest = -1

// Each candidate has a route that's no worse for each that was within the margin and is spared.
pub spec fn keeps_spared_routes(
  was: Pool,
  old_ends: Candidates,
  now: Pool,
  ends: Candidates,
  due: Due,
  margin: Int,
) -> Bool {
  ends.are_same_as(old_ends) and every index, slot in ends.slots {
    every route: Route {
      if slot.is_current()
          and was.is_within(route, old_ends.slots[index].node, margin)
          and due.spares_route(was, route) {
        now.offers(route.words(), slot.node, was.detour(route))
      }
    }
  }
}
