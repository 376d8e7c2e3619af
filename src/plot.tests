import ./fixtures { outcome_of }

test "a sight line moves to the pack's guide, and ends when its watcher joins a pack" {
  outcome = outcome_of("""
    A: at -20,0 speed 3 chases B
    B: at 0,0 speed 3 chases C
    C: at 2,0 speed 1 heads 0
    """)
  (first, second) = (outcome.catches[0].time, outcome.catches[1].time)
  expect watches_in(outcome) == [
    Watch { watcher: 0, target: 1, start: 0.0, end: first },
    Watch { watcher: 0, target: 2, start: first, end: second },
    Watch { watcher: 1, target: 2, start: 0.0, end: first },
  ]
}

test "at a catch, the lower dot grows so that both still show" {
  outcome = outcome_of("A: at 0,0 speed 1 chases B\nB: at 1,0 waits")
  alone = Key { time: 0.0, value: dot_radius }
  radii = dot_radii(outcome)
  expect radii[0] == [alone, Key { time: outcome.end_time, value: dot_radius * 2.0.sqrt() }]
  expect radii[1] == [alone]
}
