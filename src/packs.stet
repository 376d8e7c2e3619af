// Who has been caught, and who runs with whom. There's no geometry here.
//
// Every runner starts as a pack of one. A pack is known by its guide, the member whose habit it
// follows.
import ./scene { Id }

pub type Packs {
  pub readonly guides: List<Id>,  // for each runner, the guide of its pack
  pub readonly times_caught: List<Size>,
}
  claim @guides.size == @times_caught.size

  // Each runner is in one pack, and a pack's guide is one of its members.
  claim every guide in @guides { guide < @guides.size and @guides[guide] == guide }

  // Nobody is caught twice.
  claim every times in @times_caught { times <= 1 }

pub fn Packs.new(runner_count: Size) -> Packs {
  claim result.guides.size == runner_count
  claim every id in 0..runner_count { result.guides[id] == id and result.times_caught[id] == 0 }

  Packs {
    guides: List.filled_by(runner_count, id => id),
    times_caught: List.filled(runner_count, 0),
  }
}

pub spec fn Packs.are_together(self, one: Id, other: Id) -> Bool {
  one < @guides.size and other < @guides.size and @guides[one] == @guides[other]
}

pub fn Packs.members(self, guide: Id) -> List<Id> {
  var members = List<Id>()
  for id, its_guide in @guides {
    if its_guide == guide { members.push(id) }
  }

  members
}

// Returns the pack that a watcher is after, given the runner that its habit names. That's none
// once they're in the same pack.
pub fn Packs.quarry(self, watcher: Id, target: Id) -> Id? {
  require watcher < @guides.size, target < @guides.size

  claim (result is none) == (@guides[watcher] == @guides[target])
  claim if result is some(guide) { guide == @guides[target] and @guides[guide] == guide }

  if @guides[watcher] == @guides[target] { none } else { @guides[target] }
}

// Settles all the catches of one instant. `reached[id]` is the guide of the pack that id's pack has
// just reached, if any, so the catches come in no order. Returns the runners who were caught.
pub fn Packs.settle(edit self, reached: [Id?]) -> List<Id> {
  require reached.size == @guides.size
  require every id, prey in reached {
    if prey is some(guide) { guide < @guides.size and @guides[id] == id }
  }

  claim @guides.size == reached.size

  // Those caught are the members of the packs that were reached, unless they were caught before.
  claim every id in 0..reached.size {
    result.has(id) == (reached.has(old @guides[id]) and old @times_caught[id] == 0)
  }

  claim every id in result { id < reached.size and result.count_of(id) == 1 }
  claim every i in 1..result.size { result[i - 1] < result[i] }
  claim every id in 0..reached.size {
    @times_caught[id] == old @times_caught[id] + if result.has(id) { 1 } else { 0 }
  }

  // Every catcher ends up in one pack with its prey, even if it was caught in the same instant.
  claim every id, prey in reached {
    if prey is some(guide) { @guides[id] == @guides[guide] }
  }

  // No pack splits.
  claim every id in 0..reached.size { @guides[id] == @guides[old @guides[id]] }

  // A pack that caught nobody keeps its guide.
  claim every id in 0..reached.size {
    if reached[old @guides[id]] is none { @guides[id] == old @guides[id] }
  }

  // This comes before any merge, so that a catcher isn't caught by way of the pack that it joins.
  var caught = List<Id>()
  for id, guide in @guides {
    if reached.has(guide) and @times_caught[id] == 0 {
      @times_caught[id] += 1
      caught.push(id)
    }
  }

  @guides = merged(@guides, reached)
  caught
}

// Returns each runner's guide after the catchers have joined their prey. A chain of catches ends
// with the guide at its front. A ring has no front, and ends with its last guide by name.
fn merged(guides: [Id], reached: [Id?]) -> List<Id> {
  proved require reached.size == guides.size
  proved require every id, prey in reached {
    if prey is not none { guides[id] == id }
  }

  var after = copy guides
  for catcher, prey in reached {
    // A guide stays one until its own catch is settled.
    invariant every id in 0..guides.size {
      if guides[id] == id and (id >= catcher or reached[id] is none) { after[id] == id }
    }

    if prey is some(guide) {
      (from, to) = (after[catcher], after[guide])
      after = after.map(its_guide => if its_guide == from { to } else { its_guide })
    }
  }

  after
}
