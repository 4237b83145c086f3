// A slow model, written from SPEC.md. It spells out every route in full, and shares no code with
// the package.

// Links are numbered in the order they were made.
pub data Route { links: List<Int>, words: List<u32>, score: Int }

// The routes to one candidate, oldest link first.
pub data Ending { routes: List<Route>, is_extended: Bool = false }

pub data Model {
  margin: Int,
  endings: List<Ending> = [Ending { routes: [Route { links: [], words: [], score: 0 }] }],
  links_made: Int = 0,
}

pub fn Ending.cheapest(self) -> Route {
  @routes.min_by(route => route.score) else panic("a candidate has a route")
}

pub fn Model.extend(edit self, from: Int, word: u32?, cost: Int) {
  @endings.push(Ending { routes: [] })
  @join(from, @endings.size - 1, word, cost)
}

pub fn Model.join(edit self, from: Int, to: Int, word: u32?, cost: Int) {
  link = @links_made
  @links_made += 1
  @endings[from].is_extended = true
  for route in copy @endings[from].routes {
    words = if word is some(said) { route.words + [said] } else { route.words }
    @endings[to].routes.push(Route {
      links: route.links + [link],
      words,
      score: route.score + cost,
    })
  }
}

// A link stays if some route through it is within the margin of the best route to the same
// candidate, and a route remains if all its links do.
pub fn Model.sweep(edit self) {
  var kept = Set<Int>()
  for ending in @endings {
    limit = ending.cheapest().score + @margin
    for route in ending.routes {
      if route.score <= limit { kept.extend(route.links) }
    }
  }

  for edit ending in @endings {
    ending.routes.retain(route => route.links.all(id => kept.has(id)))
  }
}

// How many links the routes use.
pub fn Model.link_count(self) -> Int {
  Set.of(@endings.flat_map(ending => ending.routes.flat_map(route => route.links))).size
}
