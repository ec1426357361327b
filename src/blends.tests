import random

// Offers the routes until none helps.
fn cheapest_blend(unit_count: Size, routes: [Route]) -> Blend {
  var blend = Blend(unit_count, routes[0])
  while blend.mend_a_toll() or routes.any(route => blend.offer(route)) {}

  blend
}

// What the tolls show that any route without repeats must cost.
fn least_cost(routes: [Route], tolls: [Size]) -> Int {
  tolled = routes.map(route => route.cost + route.units.sum(unit => tolls[unit]))
  (tolled.min() else panic("there's a route")) - tolls.sum()
}

test "a unit that's wanted twice gets the toll that makes it as dear as the next" {
  routes = [
    Route { units: [0, 0], cost: 2 },
    Route { units: [1, 1], cost: 10 },
    Route { units: [2, 2], cost: 18 },
  ]

  blend = cheapest_blend(3, routes)
  expect blend.tolls() == [4, 0, 0] and least_cost(routes, blend.tolls()) == 6
  expect blend.costs_at_most(6) and not blend.costs_at_most(5)
}

test "a unit that every route visits twice gets the highest toll" {
  expect cheapest_blend(2, [Route { units: [0, 1, 0], cost: 3 }]).tolls() == [max_toll, 0]
}

// Here the cheapest blend costs as much as the cheapest route that has no repeats.
test "tolls are exact where three steps compete, though prices are huge and differ by little" (
  seed: u64,
) {
  var rng = random.new(seed)
  prices = List.filled_by(
    3,
    _ => List.filled_by(4, _ => (1 + rng.below(2)) * 1_000_000_000_000 + rng.below(9)),
  )

  routes = List.filled_by(64, n => {
    units: List<Size> = [n % 4, n / 4 % 4, n / 16]
    Route { cost: prices[0][units[0]] + prices[1][units[1]] + prices[2][units[2]], units }
  })

  best = routes.filter(route => Set.of(route.units).size == 3).map(route => route.cost).min()
  expect least_cost(routes, cheapest_blend(4, routes).tolls()) == best
}
