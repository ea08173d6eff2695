// Why the search for a route finds one with the most stops.

part of fixes

spec fn is_in_order(fixes: [Fix]) -> Bool {
  every j in 0..fixes.size {
    every i in 0..=j { fixes[i].sample <= fixes[j].sample }
  }
}

// The route ends at fixes[at], and is either that alone or one hop more than an earlier route.
spec fn is_linked(route: Route, at: Int, routes: [Route], fixes: [Fix], reach: Reach) -> Bool {
  0 <= at <= routes.size and at < fixes.size and route.stops >= 1 and match route.previous {
    some(from) => from < at
      and rules.can_follow(fixes[from], fixes[at], reach)
      and route.stops == routes[from].stops + 1
    none => route.stops == 1
  }
}

// No hop from an earlier route would give it more stops.
spec fn is_best_to(route: Route, at: Int, routes: [Route], fixes: [Fix], reach: Reach) -> Bool {
  is_linked(route, at, routes, fixes, reach) and every from in 0..at {
    if rules.can_follow(fixes[from], fixes[at], reach) { routes[from].stops < route.stops }
  }
}

spec fn has_most_stops(best: Int, up_to: Int, routes: [Route]) -> Bool {
  0 <= best <= up_to < routes.size
    and every i in 0..=up_to { routes[i].stops <= routes[best].stops }
}

proof fn no_route_is_longer(other: [Fix], routes: [Route], fixes: [Fix], reach: Reach) {
  require is_in_order(fixes), routes.size == fixes.size
  require every i in 0..routes.size { is_best_to(routes[i], i, routes, fixes, reach) }
  require rules.can_visit(other, reach), every fix in other { fixes.has(fix) }
  claim if other.last() is some(last) {
    every i in 0..fixes.size {
      if fixes[i] == last { other.size <= routes[i].stops }
    }
  }

  if other.size > 1 {
    no_route_is_longer(other[..other.size - 1], routes, fixes, reach)
  }
}
