// Does a long search in short bursts, so that the page stays lively.

// A burst ends at whichever of these comes first. They change when an answer comes, and never what
// it is. A browser rests for 4 ms or more between bursts, so each has to be well over that.
const trials_per_burst = 2000
const burst_time = 15ms

// Makes one trial after another, until one of them gives an answer.
pub fn until_answered<T: Owned>(make_trial: fn() -> T?) -> T {
  loop {
    began = Clock.monotonic()
    for _ in 0..trials_per_burst {
      if make_trial() is some(answer) { return answer }
      if Clock.monotonic() - began >= burst_time { break }
    }

    await sleep(1ms)
  }
}
