fn norm_of(seconds: [Int]) -> Norm {
  var norm = Norm.new()
  norm.learn(seconds.map(count => Duration.from_seconds(count)))
  norm
}

test "nothing is unusual until ten files have been timed" {
  expect norm_of([]).typical is none
  expect norm_of(List.filled(9, 2)).typical == 2s
  expect judge(1000h, none, norm_of(List.filled(9, 2))) == :fine
  expect judge(1000h, none, norm_of(List.filled(10, 2))) == :unusual
}

test "the verdict says which rule a wait breaks, and a tie breaks neither" {
  norm = norm_of([9, 1, 8, 2, 7, 3, 6, 4, 5, 10, 11, 12])
  expect norm.typical == 6s and norm.unusual_above() == 27s
  expect judge(27s, 27s, norm) == :fine
  expect judge(28s, 60s, norm) == :unusual
  expect judge(20s, 10s, norm) == :over_limit
  expect judge(28s, 10s, norm) == :both
}

test "a short jam doesn't change what's normal" {
  expect norm_of(List.filled(30, 4) + List.filled(10, 900)).unusual_above() == 12s
}

test "a stage that has become slower for good gets a new norm" {
  var norm = norm_of(List.filled(1000, 4))
  norm.learn(List.filled(200, 60s))
  expect norm.recent.size == 200 and norm.typical == 60s
}

test "the typical wait is in the middle" (seconds: List<u8>) {
  norm = norm_of(seconds.map(count => Int(count)))
  typical = norm.typical else return
  expect 2 * norm.recent.count(wait => wait <= typical) >= norm.recent.size
  expect 2 * norm.recent.count(wait => wait >= typical) >= norm.recent.size
}
