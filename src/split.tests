test "each decision takes its cents out of what's contested" {
  var split = Split.new(100.00)
  split.decide(:conceded, 20.01)
  split.decide(:won, 30.00)
  expect split == Split { disputed: 100.00, won: 30.00, conceded: 20.01, contested: 49.99 }

  split.decide_rest(:lost)
  expect split == Split { disputed: 100.00, won: 30.00, conceded: 20.01, lost: 49.99 }
}
