fn gaps_after(story: [Feedback]) -> List<Duration> {
  var pace = Pace {}, gaps = List<Duration>()
  for feedback in story {
    pace = pace.after(feedback, 4)
    gaps.push(pace.gap)
  }

  gaps
}

test "a domain earns conversations one at a time, and loses them all at once" {
  expect Pace {}.after(:accepted, 4) == Pace { window: 2 }
  expect Pace { window: 4 }.after(each(:accepted, :neutral), 4) == Pace { window: 4 }
  expect Pace { window: 4 }.after(each(:mild_pushback, :hard_pushback), 4) == Pace { gap: 1s }
}

test "the gap doubles up to a ceiling, and then halves away" {
  expect gaps_after([:mild_pushback; 3]) == [1s, 2s, 2s]
  expect gaps_after([:hard_pushback; 11])[7..] == [128s, 256s, 5m, 5m]
  expect gaps_after([:hard_pushback, :accepted, :accepted, :accepted, :accepted])
    == [1s, 500ms, 250ms, 125ms, 0s]
}

expect [0s, 2s, 10m].map(next_retry_delay) == [2s, 4s, 15m]
