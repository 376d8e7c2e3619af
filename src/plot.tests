import ./parse

test "a sight line moves to the pack's guide, and ends when its watcher joins a pack" {
  outcome = chase.run(
    parse.scene("""
      A: at -20,0 speed 3 chases B
      B: at 0,0 speed 3 chases C
      C: at 2,0 speed 1 heads 0
      """),
    100_000,
  )
  (first, second) = (outcome.catches[0].time, outcome.catches[1].time)
  expect watches_in(outcome) == [
    Watch { watcher: 0, target: 1, start: 0.0, end: first },
    Watch { watcher: 0, target: 2, start: first, end: second },
    Watch { watcher: 1, target: 2, start: 0.0, end: first },
  ]
}
