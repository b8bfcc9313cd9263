// Says whether the caller still has time. `tasks.is_canceled` would too, but every user of the
// package would have to grant it `tasks`.

// Any operation that may wait is answered `canceled` once its caller is out of time.
port TimeLimit {
  check() within forever -> passed
}

type AtOnce {}

AtOnce is TimeLimit {
  fn check(self) -> TimeLimit.check { :passed }
}

// Returns false if the task has been canceled or is past its deadline.
pub fn has_time() -> Bool {
  // If the deadline passed while the task was working, one operation may still begin.
  with TimeLimit = (AtOnce {}) {
    TimeLimit.check() is not :canceled and TimeLimit.check() is not :canceled
  }
}
