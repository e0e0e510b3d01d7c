// Which terms the reader has asked to unfold. The text itself is never changed.
import ./passage { End }

// The term that runs to `end` in its passage, taken to mean the entry `id`.
pub data Step { end: End, id: Text }

// The terms to go through, from the outermost text inward, to come to a definition.
pub type Route = List<Step>

pub type Folds { open: Set<Route> = Set() }

pub fn Folds.new() -> Folds {
  claim result.is_flat()

  Folds {}
}

pub fn Folds.is_flat(self) -> Bool { @open.is_empty() }

pub fn Folds.is_open(self, route: Route) -> Bool { @open.has(route) }

// `is_open`, for a route that a claim has put together.
pub spec fn Folds.has(self, route: [Step]) -> Bool { @open.has(route) }

pub spec fn Folds.includes(self, other: Folds) -> Bool {
  every route in other.open { @open.has(route) }
}

pub fn Folds.unfold(edit self, route: Route) {
  claim every other: Route {
    @is_open(other) == (other == route or (old self).is_open(other))
  }

  _ = @open.add(route)
}

// Unfolds a term, and those that it's inside.
pub fn Folds.unfold_down_to(edit self, route: Route) {
  claim every other: Route {
    @is_open(other) == ((old self).is_open(other) or (other.size > 0 and other.is_prefix_of(route)))
  }

  for depth in 1..=route.size { @unfold(copy route[..depth]) }
}

// Folds a term, with all that's inside it, and nothing else.
pub fn Folds.fold(edit self, route: Route) {
  claim every other: Route {
    @is_open(other) == ((old self).is_open(other) and not route.is_prefix_of(other))
  }

  @open.retain(other => other.size < route.size or other[..route.size] != route)
}
