const hang_up = Answer { feedback: :hard_pushback, will_retry: true, was_named: true }

test "a try that's cut off is its own kind in a run, and a drop in the journal if it was named" {
  answer = Answer { ..hang_up, was_named: each(true, false) }
  expect each(Past.all).after(answer, was_cut_off: true) == :cut_off
  expect answer.is_recorded_as_drop(is_run_stopped: false) == answer.was_named
}

test "a try that a stop broke off isn't recorded as a drop" {
  expect not hang_up.is_recorded_as_drop(is_run_stopped: true)
}

test "a run forgets drops after a deferral, but not after a try that never named the address" {
  past = each(Past.dropped, Past.dropped_again)
  expect past.after(Answer { ..hang_up, feedback: :mild_pushback }, false) == :put_off
  expect past.after(Answer { ..hang_up, was_named: false }, false) == past
}
