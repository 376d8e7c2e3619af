// A slow model of a chase, written from README.md and NOTES.md. It takes tiny steps, keeps packs as
// plain lists, and shares only its types with the program.
import ./meeting
import ./plane { Point }
import ./scene { Id, Runner, Scene }

pub data Pack { guide: Id, members: List<Id> }

// One pack reaching another. `place` is the prey's.
pub data Arrival { catcher: Pack, prey: Pack, place: Point }

pub data Instant {
  time: F64,
  arrivals: List<Arrival>,
  caught: List<Id>,
  before: List<Pack>,
  after: List<Pack>,
}

pub data Snapshot { time: F64, places: List<Point> }

// There's a snapshot at each whole unit of time, and at the end.
pub data Story { instants: List<Instant>, snapshots: List<Snapshot>, is_finished: Bool }

type World { scene: Scene, span: F64, packs: List<Pack>, time: F64 = 0.0 }

const max_steps = 900_000

// No step is longer than `longest_step`, and steps are shorter still where a gap is small.
pub fn run(scene: Scene, longest_step: F64) -> Story {
  until = scene.until else panic("the model needs a time limit")
  packs = List.filled_by(scene.runners.size, id => Pack { guide: id, members: [id] })
  var world = World { scene, span: span_of(scene.runners), packs }
  var places = scene.runners.map(runner => runner.start)
  var story = Story { instants: [], snapshots: [], is_finished: false }
  for _ in 0..max_steps {
    (time, velocities) = (world.time, world.velocities(places))
    if not world.arrivals(places, velocities, 0.0).is_empty() {
      var arrivals = world.arrivals(places, velocities, time / 100_000.0), start = time

      // With no reach set, those who arrive before the last instant is over have it settled anew.
      is_late = story.instants.last() is some(last) and time - last.time <= time / 100_000.0
      if is_late and scene.reach is none and story.instants.pop() is some(undone) {
        (world.packs, start) = (undone.before, undone.time)
        arrivals = undone.arrivals + arrivals.map(arrival => {
          catcher = world.pack_of(arrival.catcher.guide)
          Arrival { ..arrival, catcher, prey: world.prey(catcher) else panic("it had no prey") }
        })
      }

      reached = Set.of(arrivals.flat_map(arrival => arrival.prey.members)).keys().sorted()
      caught = reached.filter(id => not story.instants.any(earlier => earlier.caught.has(id)))
      before = copy world.packs
      world.merge(arrivals)
      story.instants.push(Instant { time: start, arrivals, caught, before, after: world.packs })
      continue
    }

    story.is_finished = time == until or world.packs.all(pack => world.rests(pack))
    if story.is_finished or time == time.floor() { story.snapshots.push(Snapshot { time, places }) }
    if story.is_finished { break }

    // The midpoint method.
    step = longest_step * world.step_share(places, velocities)
    var next = min(time + step, min(time.floor() + 1.0, until))
    for runner in scene.runners {
      if runner.change is some(change) and time < change.time < next { next = change.time }
    }

    halfway = moved(places, velocities, (next - time) / 2.0)
    places = moved(places, world.velocities(halfway), next - time)
    world.time = next
  }

  story
}

fn span_of(runners: [Runner]) -> F64 {
  var xs = runners.map(runner => runner.start.x), ys = runners.map(runner => runner.start.y)
  for runner in runners {
    :circle(center, _) = runner.habit else continue
    radius = (runner.start - center).length()
    xs.extend([center.x - radius, center.x + radius])
    ys.extend([center.y - radius, center.y + radius])
  }

  extent(xs).hypot(extent(ys))
}

fn extent(values: [F64]) -> F64 { (values.max() else 0.0) - (values.min() else 0.0) }

fn moved(places: [Point], velocities: [Point], duration: F64) -> List<Point> {
  List.filled_by(places.size, id => places[id] + velocities[id] * duration)
}

fn World.pack_of(self, id: Id) -> read Pack {
  @packs.first_where(pack => pack.members.has(id)) else panic("everyone is in a pack")
}

fn World.speed(self, pack: Pack) -> F64 {
  var slowest = F64.infinity()
  for id in pack.members {
    var speed = @scene.runners[id].speed
    if @scene.runners[id].change is some(change) and change.time <= @time { speed = change.speed }
    slowest = min(slowest, speed)
  }

  slowest
}

fn World.target(self, pack: Pack) -> read Pack? {
  :watch(id, _) = @scene.runners[pack.guide].habit else return none
  if pack.members.has(id) { none } else { @pack_of(id) }
}

fn World.prey(self, pack: Pack) -> read Pack? {
  :watch(_, :chase | :aim_ahead(_) | :cut_off) = @scene.runners[pack.guide].habit else return none
  @target(pack)
}

fn World.rests(self, pack: Pack) -> Bool {
  @scene.runners[pack.guide].habit is :wait | :watch(_, _) and @target(pack) is none
}

fn World.velocities(self, places: [Point]) -> List<Point> {
  List.filled_by(places.size, id => @velocity(@pack_of(id), places))
}

fn World.velocity(self, pack: Pack, places: [Point]) -> Point {
  (speed, place) = (@speed(pack), places[pack.guide])
  match @scene.runners[pack.guide].habit {
    :wait => Point.zero()
    :head(degrees) => Point { x: degrees.to_radians().cos(), y: degrees.to_radians().sin() } * speed
    :circle(center, is_clockwise) => {
      outward = (place - center).normalize_or_zero()
      Point { x: outward.y, y: -outward.x } * if is_clockwise { speed } else { -speed }
    }
    :watch(_, tactic) => {
      target = @target(pack) else return Point.zero()
      offset = places[target.guide] - place
      is_on_top = offset.length() <= max(place.x.abs(), place.y.abs()) / 1e13
      if is_on_top and tactic is :flee | :follow(_) | :avoid(_) { return Point.zero() }

      sight = offset.normalize_or_zero()
      match tactic {
        :chase => sight * speed
        :flee => sight * -speed
        :aim_ahead(lead) => meeting.aim(speed, offset, @motion(pack, target, places), lead) * speed
        :cut_off => cutting_off(speed, offset, @motion(pack, target, places))
        :follow(gap) => sight * keeping(gap, speed, offset, @motion(pack, target, places))
        :avoid(gap) => sight * min(keeping(gap, speed, offset, @motion(pack, target, places)), 0.0)
      }
    }
  }
}

// Returns the velocity that a pack takes its target to have.
fn World.motion(self, pack: Pack, target: Pack, places: [Point]) -> Point {
  if not @is_in_steering_ring(pack) { return @velocity(target, places) }
  prey = @prey(target) else return Point.zero()
  (places[prey.guide] - places[target.guide]).normalize_or_zero() * @speed(target)
}

fn World.is_in_steering_ring(self, pack: Pack) -> Bool {
  var guide = pack.guide
  for _ in @packs {
    if @scene.runners[guide].habit is :watch(_, :chase | :flee) { return false }
    guide = @target(@pack_of(guide))?.guide else return false
    if guide == pack.guide { return true }
  }

  false
}

fn cutting_off(speed: F64, offset: Point, motion: Point) -> Point {
  if meeting.earliest_time(speed, offset, motion) is some(time) { return offset / time + motion }

  // With no meeting to run to, it turns from the line of sight by the angle that best steadies it.
  sight = offset.normalize_or_zero()
  angle = (sight.cross(motion) / speed).clamp(-1.0, 1.0).asin()
  sight.rotate(Point { x: angle.cos(), y: angle.sin() }) * speed
}

// Returns the speed toward its target of one that keeps a distance.
fn keeping(wanted: F64, speed: F64, offset: Point, motion: Point) -> F64 {
  gap = offset.length()
  if gap >= 1.1 * wanted { return speed }
  if gap <= 0.9 * wanted { return -speed }
  receding = motion.dot(offset) / gap
  (receding + (gap - wanted) / (wanted / 10.0) * (speed + motion.length())).clamp(-speed, speed)
}

// Returns how far a pack is from having its prey within reach, and how fast it's gaining.
fn World.approach(
  self,
  pack: Pack,
  prey: Pack,
  places: [Point],
  velocities: [Point],
) -> (F64, F64) {
  offset = places[prey.guide] - places[pack.guide]
  gain = (velocities[pack.guide] - velocities[prey.guide]).dot(offset.normalize_or_zero())
  has_stalled = gain < (@speed(pack) + @speed(prey)) / 1000.0
  is_no_faster = @speed(pack) <= @speed(prey)
  keeps_pace = velocities[prey.guide].length().is_near(@speed(pack), @speed(pack) / 1000.0)
  closes_soon = gain > 0.0 and offset.length() / gain <= @time / 10.0
  is_at_heel = has_stalled and is_no_faster and keeps_pace and not closes_soon
  gain_from_behind = @speed(pack) - velocities[prey.guide].length()
  sure_gain = if is_no_faster { gain } else { min(gain, gain_from_behind) }
  fine = min(sure_gain * @time / 1e6, @span / 1e7)
  var reach = @scene.reach else if is_at_heel { @span / 1e4 } else { fine }

  // To be exactly at the scene's own reach is enough, however the gap was rounded.
  if @scene.reach is not none { reach += @span / 1e9 }
  (offset.length() - reach, gain)
}

// Returns the packs that have their prey within reach, or will in `duration`.
fn World.arrivals(self, places: [Point], velocities: [Point], duration: F64) -> List<Arrival> {
  @packs.filter_map(catcher => {
    prey = try @prey(catcher)
    (left, gain) = @approach(catcher, prey, places, velocities)
    if left > max(gain, 0.0) * duration { return none }
    Arrival { catcher, prey, place: places[prey.guide] }
  })
}

// Returns the part of a full step to take. It shrinks with the time that a gap could take to close.
fn World.step_share(self, places: [Point], velocities: [Point]) -> F64 {
  var share = 1.0
  for pack in @packs {
    target = @target(pack) else continue
    var gap = (places[target.guide] - places[pack.guide]).length()
    if @prey(pack) is not none { gap = @approach(pack, target, places, velocities).0 }

    // Two who run in file count as closing slowly, or the one behind would weave.
    relative = (velocities[target.guide] - velocities[pack.guide]).length()
    rate = relative + (@speed(pack) + @speed(target)) / 50.0
    share = min(share, 20.0 * max(gap, @span / 1e8) / rate)
  }

  share
}

// A new pack's guide is the one that caught nobody. In a ring there's none, and it's the last by
// name of those in the ring.
fn World.merge(edit self, arrivals: [Arrival]) {
  var members = Map<Id, List<Id>>()
  for pack in @packs {
    var path: List<Id> = [pack.guide], guide = pack.guide
    while arrivals.first_where(arrival => arrival.catcher.guide == guide) is some(arrival) {
      guide = arrival.prey.guide
      if path.find(guide) is some(ring_start) {
        for id in path[ring_start..] { guide = max(guide, id) }
        break
      }

      path.push(guide)
    }

    members.get_or_insert(guide, []).extend(pack.members)
  }

  @packs =
    members.map((guide, ids) => Pack { guide, members: ids.sorted() }).sorted_by(pack => pack.guide)
}
