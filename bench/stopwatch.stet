// Times the steps of a benchmark.

// How long a step took over all of its runs, and in the quickest one.
pub data Times { total: Duration = 0s, best: Duration = forever }

// The steps are in the order that they first ran.
pub type Stopwatch { pub readonly steps: Map<Text, Times> }

pub fn Stopwatch.new() -> Stopwatch { Stopwatch { steps: Map() } }

pub fn Stopwatch.time<T: Owned, E>(edit self, step: Str, work: fn() -> T fails E) -> T fails E {
  start = Clock.monotonic()
  outcome = work()
  taken = Clock.monotonic() - start
  edit times = @steps.get_or_insert(step, Times {})
  times = Times { total: times.total + taken, best: min(times.best, taken) }
  outcome
}

// Times work that returns how many bytes it made, and checks that count.
pub fn Stopwatch.check<E>(edit self, step: Str, expected: Size, work: fn() -> Int fails E) fails E {
  if @time(step, work) != expected { panic("{step} gives all of its bytes") }
}

// Returns the quickest of three runs.
pub fn best_time<E>(work: fn() fails E) -> Duration fails E {
  var watch = Stopwatch.new()
  for _ in 0..3 { watch.time("work", work) }
  watch.steps["work"].best
}
