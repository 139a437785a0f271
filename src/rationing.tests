fn refusal(cause: error.Cause) -> error.Error { error.failed("it was stopped", cause, :store) }

test "a request waits up to a minute for memory, and then gets ERR busy" {
  shortage = each(0s, 1s, 59s, 61s)
  began = Clock.monotonic()
  outcome = when_memory_allows(() => {
    if Clock.monotonic() - began < shortage { fail refusal(:no_memory) }
    "OK"
  }) catch listener.EndReason(:full) {
    "ERR busy"
  }

  expect outcome == if shortage < 1m { "OK" } else { "ERR busy" }
  expect Clock.monotonic() - began < min(shortage, 1m) + 1s
}

test "a change isn't made again if it may have been saved, or if more memory wouldn't help" {
  (failure, expected) = each(
    (error.outcome_unknown("it was stopped", :no_memory, :store), "ERR busy"),
    (refusal(:damaged), "ERR down"),
  )
  began = Clock.monotonic()
  outcome = when_memory_allows(() => {
    if Clock.monotonic() == began { fail failure }
    "made again"
  }) catch e {
    if e is listener.EndReason(:full) { "ERR busy" } else { "ERR down" }
  }

  expect outcome == expected
}
