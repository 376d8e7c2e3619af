// The record of a chase: who caught whom, and the packs that they made.
import ./field { Field }
import ./packs { Packs }
import ./plane { Point }
import ./scene { Id, Runner }
import ./steering { Lineup }
import ./trail { Trail }

// One pack being reached, by one or more others.
pub data Catch {
  phase: Size,  // the phase that the catch ended
  time: F64,
  place: Point,
  prey: Id,            // the guide of the pack that was reached
  catchers: List<Id>,  // the guides of the packs that reached it
  caught: List<Id>,    // its members that hadn't been caught before
}

// A stretch of time with no catches in it. Its lineup has the speeds that it began with.
pub data Phase { start: F64, lineup: Lineup }

pub type Ending = all_resting | last_catch | time_up | out_of_steps | too_fine

pub type Outcome {
  pub readonly phases: List<Phase>,
  pub readonly catches: List<Catch>,
  pub readonly trails: List<Trail>,
  pub readonly ending: Ending,
  pub readonly end_time: F64,
}
  // Nobody is caught twice.
  claim every id: Id { times_listed(@catches, id) <= 1 }

  claim @phases.size > 0 and lists_the_caught(@catches, @phases[@phases.size - 1].lineup.packs)
  claim caught_were_in_the_prey(@catches, @phases)
  claim catchers_join_their_prey(@catches, @phases)
  claim no_pack_splits(@phases)

pub spec fn times_listed(catches: [Catch], id: Id) -> Int {
  catches.sum(one => one.caught.count_of(id))
}

// These catches list everyone whom the packs count as caught, and nobody else.
spec fn lists_the_caught(catches: [Catch], packs: Packs) -> Bool {
  every id: Id {
    times_listed(catches, id) == (packs.times_caught.get(id) else 0)
  }
}

// Each catch lists only members of the pack that it reached.
spec fn caught_were_in_the_prey(catches: [Catch], phases: [Phase]) -> Bool {
  every one in catches {
    one.phase < phases.size
      and every id in one.caught { phases[one.phase].lineup.packs.guides.get(id) == one.prey }
  }
}

spec fn catchers_join_their_prey(catches: [Catch], phases: [Phase]) -> Bool {
  every one in catches {
    one.phase + 1 < phases.size and every catcher in one.catchers {
      phases[one.phase + 1].lineup.packs.are_together(catcher, one.prey)
    }
  }
}

spec fn no_pack_splits(phases: [Phase]) -> Bool {
  every at in 1..phases.size {
    every id, guide in phases[at - 1].lineup.packs.guides {
      phases[at].lineup.packs.are_together(id, guide)
    }
  }
}

pub fn Outcome.last_phase(self) -> read Phase { @phases[@phases.size - 1] }

// The record of a chase that's still going on.
pub type History {
  pub readonly phase: Phase,
  pub readonly past_phases: List<Phase> = [],
  pub readonly catches: List<Catch> = [],
}
  claim lists_the_caught(@catches, @phase.lineup.packs)
  claim caught_were_in_the_prey(@catches, @past_phases + [@phase])
  claim catchers_join_their_prey(@catches, @past_phases + [@phase])
  claim no_pack_splits(@past_phases + [@phase])

// Every phase began with the habits and the speeds of its packs.
pub spec fn History.suits(self, runners: [Runner]) -> Bool {
  every phase in @past_phases + [@phase] { phase.lineup.suits(runners, phase.start) }
}

pub fn History.new(runners: [Runner]) -> History {
  History { phase: Phase { start: 0.0, lineup: Lineup.new(runners, Packs.new(runners.size), 0.0) } }
}

// Records one round of catches, which begins a new phase. `reached` is as for Packs.settle.
pub fn History.settle(edit self, runners: [Runner], field: Field, reached: [Id?]) {
  var packs = copy @phase.lineup.packs
  caught = packs.settle(reached)
  @catches.append(@catches_now(field, reached, caught))

  next = Phase { start: field.time, lineup: Lineup.new(runners, packs, field.time) }
  @past_phases.push(replace(edit @phase, next))
}

// Returns a catch for each pack that was reached, and shares out the `caught` among them.
fn History.catches_now(self, field: Field, reached: [Id?], caught: [Id]) -> List<Catch> {
  claim every id: Id {
    is_reached = @phase.lineup.packs.guides.get(id) is some(guide) and reached.has(guide)
    times_listed(result, id) == if is_reached { caught.count_of(id) } else { 0 }
  }

  claim every one in result {
    one.phase == @past_phases.size
      and every catcher in one.catchers { reached.get(catcher) is some(prey) and prey == one.prey }
  }

  claim every one in result {
    every id in one.caught { @phase.lineup.packs.guides.get(id) == one.prey }
  }

  lineup = @phase.lineup
  var catches = List<Catch>()
  for at, prey in lineup.guides {
    invariant every id: Id {
      is_done = lineup.packs.guides.get(id) is some(guide)
        and reached.has(guide)
        and lineup.guides[..at].has(guide)
      times_listed(catches, id) == if is_done { caught.count_of(id) } else { 0 }
    }

    prove not lineup.guides[..at].has(prey)
    if not reached.has(prey) { continue }
    catches.push(Catch {
      phase: @past_phases.size,
      time: field.time,
      place: field.places[prey],
      prey,
      catchers: lineup.guides.filter(guide => reached[guide] == prey),
      caught: caught.filter(id => lineup.packs.guides[id] == prey),
    })
  }

  catches
}

pub fn History.outcome(self, trails: [Trail], ending: Ending, end_time: F64) -> Outcome {
  Outcome { phases: @past_phases + [@phase], catches: @catches, trails, ending, end_time }
}
