part of decoder

spec fn Decoder.task(self) -> Task {
  match self {
    :at_once(run) => run.task()
    :in_rounds(rounds) => rounds.task()
  }
}

// How many symbols come before its next batch.
spec fn Decoder.passed(self) -> Int {
  match self {
    :at_once(run) => run.passed()
    :in_rounds(rounds) => rounds.passed
  }
}

spec fn Decoder.is_ready(self) -> Bool {
  opaque
  if self is :in_rounds(rounds) { rounds.is_between_rounds() }
}

spec fn Decoder.work_left(self) -> Int {
  match self {
    :at_once(run) => Int(not run.is_done)
    :in_rounds(rounds) => rounds.work_left()
  }
}

spec fn Decoder.is_done(self) -> Bool {
  match self {
    :at_once(run) => run.is_done
    :in_rounds(rounds) => rounds.is_done()
  }
}
