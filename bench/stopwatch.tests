import tasks

test "a step has the total of its runs, and the quickest" {
  var watch = Stopwatch.new()
  for (step, pause) in [("a", 3s), ("b", 5s), ("a", 1s), ("a", 2s)] {
    _ = watch.time(step, () => tasks.sleep(pause))
  }

  expect watch.steps.map((step, times) => "{step} {times.total.seconds()} {times.best.seconds()}")
    == ["a 6 1", "b 5 5"]
}
