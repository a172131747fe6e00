const tonne = 1_000_000

fn prices_of(changes: [(Day, Price)]) -> Prices {
  var prices = Prices.new()
  for (day, price) in changes { prices.set(day, price) }
  prices
}

test "each day costs the price that's in force on it" {
  prices = prices_of([(20, 3), (0, 1), (10, 2)])
  expect prices.cents_for(Span.through(9, 9), tonne) == 100
  expect prices.cents_for(Span.through(10, 10), tonne) == 200
  expect prices.cents_for(Span.through(8, 22), tonne) == 2 * 100 + 10 * 200 + 3 * 300
}

test "a second price for a day replaces the first" {
  expect prices_of([(0, 1), (0, 5)]).changes == [PriceChange { day: 0, price: 5 }]
}

test "a day with no price isn't free" {
  expect prices_of([(10, 2)]).cents_for(Span.through(9, 12), tonne) fails NoPrice { day: 9 }
  expect Prices.new().cents_for(Span.through(9, 12), tonne) fails NoPrice { day: 9 }
  expect Prices.new().cents_for(Span { start: 9, end: 9 }, tonne) == 0
}
