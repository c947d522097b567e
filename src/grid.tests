test "a higher tier may cost the same as a lower one, but never less" {
  grid = Grid { basic: [30, 10], standard: [30, 20], premium: [25, 30] }
  expect grid.price_lists()
    == [PriceList(10, 20, 25), PriceList(10, 20, 30), PriceList(10, 30, 30), PriceList(30, 30, 30)]
}

test "a grid with no list in order has no best" {
  expect Grid { basic: [30], standard: [20], premium: [40] }.best_lists([]) == []
}

// Priced by itself, basic would earn most at 10, since both would pay that. But at 10 it also draws
// the second prospect away from premium.
test "the best list allows for prospects who switch plans" {
  grid = Grid { basic: [10, 18], standard: [30], premium: [50] }
  answers = [
    Limits { basic: 10, standard: 10, premium: 10 },
    Limits { basic: 18, standard: 25, premium: 55 },
  ]

  expect grid.best_lists(answers) == [PriceList(18, 30, 50)]
}

test "of lists that earn the same, the one with the lowest prices comes first" {
  grid = Grid { basic: [20, 10], standard: [40, 30], premium: [60, 50] }
  answers = [
    Limits { basic: 10, standard: 0, premium: 0 },
    Limits { basic: 20, standard: 0, premium: 0 },
  ]

  tied = grid.best_lists(each(answers[..], []))
  expect tied.size == 8 and tied[0] == PriceList(10, 30, 50)
}
