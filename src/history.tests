test "a bar holds its peak, and one with no reading is a gap" {
  var history = History.new(2s)
  history.record(0s, 3, Flow {})
  history.record(8s, 1, Flow {})
  history.record(20s, 0, Flow {})
  expect history.backlogs(35s, 10) == [3, none, 0, none]
  expect history.backlogs(35s, 2) == [0, none]
  expect history.backlogs(35s, 0).is_empty()
}

test "rates cover the time that was watched in the last five minutes" {
  var history = History.new(2s)
  expect history.rates(0s) is none
  history.record(30s, 0, Flow { time: 30s, arrivals: 6, departures: 1 })
  history.record(200s, 0, Flow { time: 30s, arrivals: 2, departures: 1 })
  expect history.rates(200s) == Rates { arrivals: 8.0, departures: 2.0 }
  expect history.rates(400s) == Rates { arrivals: 4.0, departures: 2.0 }
  expect history.rates(600s) is none
}

test "a long run keeps only its latest bars" {
  var history = History.new(2s)
  for bar in 0..1000 { history.record(10s * bar, bar, Flow {}) }
  expect history.bars.size == 400
  expect history.backlogs(9990s, 5000).all(peak => peak is not none)
}
