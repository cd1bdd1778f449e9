fn limits_for(titles: List<Text>, typed: Str) -> List<Duration?> {
  limits_of(titles, typed.words().map(word => Limit.read(word) else panic("{word} isn't a limit")))
}

test "a stage is called by its folder's name, unless two share it" {
  expect titles_of(["/spool/in/", "out", "/"]) == ["in", "out", "/"]
  expect titles_of(["a/in", "b/in", "b/out"]) == ["a/in", "b/in", "out"]
}

test "a stage's own limit wins over the general one, in any order" {
  expect limits_for(["in", "out"], "") == [none, none]
  expect limits_for(["in", "work", "out"], "in=90s 1h 10m 3=none") == [90s, 10m, none]
}

test "a stage is named by its title or its number" {
  expect limits_for(["2", "a=b"], "2=1m a=b=2m") == [1m, 2m]
  expect limits_for(["in", "out"], each("inn=1m", "0=1m", "3=1m", "=1m")) fails UnknownStage { .. }
}

test "a limit is a positive time with a unit" {
  expect Limit.read(each("", "10", "0s", "-5m", "in=", "in=soon")) is none
  typed = each("1h30m0s", "in=none", "2=5s")
  expect Limit.read(typed).map(limit => "{limit}") == typed
}
