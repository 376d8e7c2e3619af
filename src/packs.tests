test "a catcher joins its prey, and the pursuers of both switch to the pack" {
  var packs = Packs.new(3)
  expect packs.settle([1, none, none]) == [1]
  expect packs.members(1) == [0, 1]
  expect packs.quarry(2, 0) == 1
  expect packs.quarry(2, 1) == 1
  expect packs.quarry(1, 0) is none
}

test "catching a pack catches only those who were still free" {
  var packs = Packs.new(4)
  expect packs.settle([1, none, none, none]) == [1]
  expect packs.settle([none, none, 1, none]) == [0]
  expect packs.times_caught == [1, 1, 0, 0]
}

test "two who arrive together make one catch" {
  var packs = Packs.new(3)
  expect packs.settle([1, none, 1]) == [1]
  expect packs.guides == [1, 1, 1]
}

test "a ring catches all its members, and a latecomer catches nobody" {
  var packs = Packs.new(4)
  expect packs.settle([1, 2, 0, none]) == [0, 1, 2]
  expect packs.settle([none, none, none, 2]).is_empty()
  expect packs.guides == [2, 2, 2, 2]
}

// A slow model of a merge: follow the catches from a pack until they end or go round in a ring.
fn front_of(start: Id, reached: [Id?]) -> Id {
  var at = start
  for _ in reached { at = reached[at] else at }
  var last_by_name = at
  for _ in reached {
    at = reached[at] else at
    last_by_name = max(last_by_name, at)
  }

  last_by_name
}

type Pick = Int where 0 <= it < 6

test "any series of instants agrees with a slow model" (instants: List<[Pick?; 6]>) {
  var packs = Packs.new(6), ever_caught = List<Id>()
  for picks in instants {
    before = copy packs.guides
    var reached: List<Id?> = List.filled(6, none)
    for id, pick in picks {
      if pick is some(target) and before[id] == id { reached[id] = packs.quarry(id, target) }
    }

    for id in packs.settle(reached) {
      expect not ever_caught.has(id)
      ever_caught.push(id)
    }

    expect packs.guides == before.map(guide => front_of(guide, reached))
  }
}
