// One speech, from its first word to the photograph.
import random
import ./balance { Load, load }
import ./crowd { Crowd, have_only_glanced, have_taken_own_steps, shock_ticks }
import ./dog { Dog }
import ./guest { Kind }
import ./pool { Pool }
import ./rosette { Rosette }
import ./script { Cue, Line }
import ./soaking { Soaking }
import ./speeches { Speech }
import ./traces { Traces }
import ./vector { Vector, bearing }
import ./venue { ticks_per_second }
import ./verdict { Outcome, Pose, Verdict, liters }
import ./water { Body, Drop, Water, arriving, has_only_gained, new_drops_hit_nobody }

const line_ticks = 7 * ticks_per_second
pub const speech_ticks: Int = script.line_count * line_ticks

// A line has its effect only once there's been time to read it.
const cue_ticks = 3 * ticks_per_second

const bark_rest_ticks = ticks_per_second
const pose_ticks = 5 * ticks_per_second
pub const mark_radius: F64 = 0.9

// No hand is quite still, on a mouse or on a screen, so it takes a tug of this many meters to get a
// sitting dog up, unless the lead is firm.
const stubbornness = 1.0

// A bark that's aimed within this of the couple is likely to wet them.
const danger_degrees = 21.0

const opening_milliliters = 40_000
const drops_per_tick = 4

pub type Phase = speaking | posing(since: Int) | photographed
pub type Aim = at_couple | at_speaker | elsewhere

// How the dog is led: by a pointer that's only passing over the deck, by a finger that's dragged
// across it, or firmly, by a click, a tap or an arrow.
pub type Lead = passing | dragging | firm

// There's no field for the tilt. It's worked out from these whenever it's needed, so it can't get
// out of step with them.
pub type Round {
  pub readonly speech: Speech,
  pub readonly crowd: Crowd,
  pub readonly dog: Dog,
  pub readonly water: Water,
  pub readonly pool: Pool = Pool {},
  pub readonly soaking: Soaking = Soaking {},
  pub readonly traces: Traces = Traces {},
  pub readonly phase: Phase = :speaking,
  pub readonly has_snapped: Bool = false,
  pub readonly ticks: Size = 0,
  barked_at: Int? = none,
  rng: random.Rng,
}
  // The photograph waits until every drop has landed and been counted.
  claim if @phase == :photographed { @water.falling.is_empty() }
  // All that has hit the speaker is still on them, or in their towel.
  claim @soaking.now + @soaking.toweled == @water.landed.speaker
  // Nobody dries off and starts again, so a lost try never shows a soaking that reached its target,
  // unless the couple got wet.
  claim @soaking.now <= @soaking.highest
  claim if @soaking.highest >= @speech.liters * 1000 { @soaking.now == @soaking.highest }
  // Nobody boards or leaves, and nothing moves a guest but their own step in each tick.
  claim every method {
    if @ticks == old @ticks {
      have_only_glanced(old @crowd.guests, @crowd.guests)
    } else {
      @ticks == old @ticks + 1 and have_taken_own_steps(old @crowd.guests, @crowd.guests)
    }
  }
  // Only a tick lands any water, and the photograph is final.
  claim every method {
    if @ticks == old @ticks { @water.landed == old @water.landed }
  }
  claim every method {
    if old @phase == :photographed { identical(self, old self) }
  }
  // Running, barking and sitting only move water by way of the tilt. The two that are left out are
  // parts of a tick.
  claim every method except [speak, spill] {
    if @ticks == old @ticks {
      identical(@water, old @water) and identical(@pool, old @pool) and @soaking == old @soaking
    }
  }
  // Nothing cuts a speech short, and the dog has five seconds to pose unless it snaps.
  claim every method {
    if @phase != old @phase {
      match old @phase {
        :speaking => @phase == :posing(@ticks)
          and (@outcome() != :unstopped or @ticks >= 70 * ticks_per_second)
        :posing(since) =>
          @phase == :photographed and (@ticks >= since + 5 * ticks_per_second or @has_snapped)
        :photographed => false
      }
    }
  }
  // Only a press snaps, and nothing takes that back.
  claim every method except [sit_or_snap] { @has_snapped == old @has_snapped }
  // A snap never costs the dog its halo.
  claim if @has_snapped { @phase != :speaking and @pose() == :innocent }
  // A dog that's been told to sit in the gold circle keeps that seat until it's led away.
  claim every method except [lead_dog] {
    if is_seated(old @dog, @mark()) { @dog.is_told_to_sit and identical(@dog.goal, old @dog.goal) }
  }
  // Every tick brings the photograph nearer, and nothing that the dog does can put it off.
  // `speak` is only part of a tick, so the rain that it adds is covered there.
  claim every method except [speak] {
    0 <= @most_ticks_left() <= old @most_ticks_left() - (@ticks - old @ticks)
  }

pub fn Round.new(speech: Speech, seed: Int) -> Round {
  claim every kind: Kind {
    result.crowd.guests.count(it => it.kind == kind) == speech.cast().count(it => it == kind)
  }

  claim every each in result.crowd.guests { each.is_idle() }
  claim result.soaking == Soaking { now: 0, highest: 0, toweled: 0 }
  claim result.phase == :speaking

  var rain = Water()
  rain.rain(opening_milliliters)

  // The guests begin a little away from the speaker, which is roughly level.
  crowd = Crowd(speech.cast(), speech.position() * -0.13, seed)
  Round {
    speech,
    crowd,
    dog: Dog(speech.position() * -0.95),
    water: rain,
    rng: random.stream(seed, 1),
  }
}

// The dog weighs almost nothing, even beside a child.
claim every kind: Kind { kind.grams > 3 * dog.grams }

// Everything that weighs on the pontoon. A milliliter of water is a gram.
fn Round.loads(self) -> List<Load> {
  claim result.sum(it => it.grams * it.x) == @leverage(:across)
  claim result.sum(it => it.grams * it.y) == @leverage(:along)

  @crowd.guests.map(guest => load(guest.kind.grams, guest.position))
    + venue.band.map(musician => load(71_000, musician))
    + [
      load(70_000, venue.bride),
      load(70_000, venue.groom),
      load(80_000, @speech.position()),
      load(dog.grams, @dog.position),
      load(@water.pooled, @pool.center),
    ]
}

pub fn Round.slope(self) -> Vector {
  spec turning = balance.torque(@loads())
  claim identical(result, turning.slope())
  claim turning.right == @leverage(:across)
  claim turning.front == @leverage(:along)

  balance.slope(@loads())
}

type Axis = across | along

// What everyone aboard and the pool add up to, from where they are now, in gram millimeters. This
// is kept apart from `loads`, which it checks.
spec fn Round.leverage(self, axis: Axis) -> Int {
  @crowd.guests.sum(guest => guest.kind.grams * arm(guest.position, axis))
    + venue.band.sum(musician => 71_000 * arm(musician, axis))
    + 70_000 * (arm(venue.bride, axis) + arm(venue.groom, axis))
    + 80_000 * arm(@speech.position(), axis)
    + 8000 * arm(@dog.position, axis)
    + @water.pooled * arm(@pool.center, axis)
}

spec fn arm(place: Vector, axis: Axis) -> Int {
  balance.millimeters(if axis == :across { place.x } else { place.y })
}

// Everyone who can be hit. Speakers wave their arms about, which makes them a wide target.
fn Round.bodies(self) -> List<Body> {
  claim every body in result { body.height <= 2.0 }

  bystanders = @crowd.guests.map(guest => guest.position) + venue.band
  [
    Body { place: :couple, position: venue.bride, radius: 0.36, height: 1.6 },
    Body { place: :couple, position: venue.groom, radius: 0.36, height: 1.6 },
    Body {
      place: :speaker,
      position: @speech.position(),
      radius: venue.speaker_radius,
      height: 1.6,
    },
    Body { place: :dog, position: @dog.position, radius: 0.35, height: 0.6 },
  ] + bystanders.map(position => Body { place: :guests, position, radius: 0.28, height: 1.4 })
}

// The sizes are written out again here, so that a slip in `bodies` or `touches` can't change both.
pub proof fn water_hits_people_where_they_stand(round: Round, drop: Drop) {
  spec place = drop.landing(round.bodies())
  spec on_couple =
    is_within(drop, venue.bride, 0.36, 1.6) or is_within(drop, venue.groom, 0.36, 1.6)
  spec on_speaker = is_within(drop, round.speech.position(), 0.6, 1.6)
  spec on_dog = is_within(drop, round.dog.position, 0.35, 0.6)
  spec on_bystander = round.crowd.guests.any(guest => is_within(drop, guest.position, 0.28, 1.4))
    or venue.band.any(musician => is_within(drop, musician, 0.28, 1.4))

  // Nobody can shield the couple, and nobody else can take the speaker's share.
  claim (place == :couple) == on_couple
  claim (place == :speaker) == (on_speaker and not on_couple)
  claim (place == :dog) == (on_dog and not (on_couple or on_speaker))
  claim (place == :guests) == (on_bystander and not (on_couple or on_speaker or on_dog))

  // The bystanders come after the couple, the speaker and the dog.
  spec bodies = round.bodies()
  spec count = round.crowd.guests.size
  prove every i, guest in round.crowd.guests {
    drop.touches(bodies[4 + i]) == is_within(drop, guest.position, 0.28, 1.4)
  }

  prove every i, musician in venue.band {
    drop.touches(bodies[4 + count + i]) == is_within(drop, musician, 0.28, 1.4)
  }

  prove on_bystander == any i in 4..bodies.size { drop.touches(bodies[i]) }
}

spec fn is_within(drop: Drop, feet: Vector, radius: F64, height: F64) -> Bool {
  drop.position.distance_to(feet) <= radius and drop.height() <= height
}

pub fn Round.outcome(self) -> Outcome {
  claim (result == :silenced)
    == (@soaking.highest >= @speech.liters * 1000 and @water.landed.couple == 0)

  verdict.outcome(@speech, @water.landed, @soaking)
}

// The rain and the towel last for just as long as the talking does.
pub fn Round.is_talking(self) -> Bool { @outcome() == :unstopped and @ticks < speech_ticks }

pub fn Round.line(self) -> Line {
  script.line(@speech, min(@ticks / line_ticks, script.line_count - 1))
}

// What this line does to the room. That's nothing if a bark's shock lasts past the time for it.
pub fn Round.cue(self) -> Cue? {
  due = @ticks - @ticks % line_ticks + cue_ticks
  if @barked_at is some(then) and then + shock_ticks >= due { return none }
  @line().cue
}

pub fn Round.seconds_left(self) -> Int {
  if @has_snapped { return 0 }
  end = match @phase {
    :speaking => speech_ticks
    :posing(since) => since + pose_ticks
    :photographed => 0
  }

  max(end - @ticks, 0).ceil_div(ticks_per_second)
}

// The middle of the gold circle, which is beside the couple and well away from the evidence.
pub fn Round.mark(self) -> Vector {
  bearing(if @speech.degrees < 0 { 19.0 } else { -19.0 }) * 4.6
}

pub fn Round.is_on_mark(self, place: Vector) -> Bool { place.distance_to(@mark()) <= mark_radius }

// Whether the dog has been told to sit in the gold circle, even if it's still running there.
pub fn Round.has_seat(self) -> Bool { @dog.is_told_to_sit and @is_on_mark(@dog.goal) }

// The claims use this, so that a slip in `has_seat` can't change both.
spec fn is_seated(collie: Dog, mark: Vector) -> Bool {
  collie.is_told_to_sit and collie.goal.distance_to(mark) <= 0.9
}

pub fn Round.pose(self) -> Pose {
  if not @is_on_mark(@dog.position) { return :absent }
  if @dog.is_sitting() { :innocent } else { :shifty }
}

// Whether a press now would snap, which takes the photograph without the rest of the countdown.
pub fn Round.can_snap(self) -> Bool { @phase is :posing(_) and @pose() == :innocent }

pub fn Round.verdict(self) -> Verdict {
  claim result.scored_milliliters() == @water.landed.speaker
  claim result.landed == @water.landed and result.outcome() == @outcome()
  claim result.soaking == @soaking

  Verdict { speech: @speech, landed: @water.landed, soaking: @soaking, pose: @pose() }
}

pub fn Round.rosette(self) -> Rosette? {
  // Only a win is rewarded, so a wet dress never is.
  claim (result is not none) == (@phase == :photographed and @outcome() == :silenced)
  claim if result is some(earned) {
    (earned == :gold) == (@soaking.now >= 320_000)
      and (earned == :bronze) == (@soaking.now < 270_000)
  }

  if @phase != :photographed or @outcome() != :silenced { return none }
  rosette.for_soaking(@speech, liters(@soaking.now))
}

// What the pool and the soaking would earn together. They're added in whole liters, so that the
// answer agrees with the two figures that the player sees.
pub fn Round.prospect(self) -> Rosette? {
  rosette.for_soaking(@speech, liters(@water.pooled) + liters(@soaking.now))
}

// Who a bark from here would send everyone toward.
pub fn Round.aim(self) -> Aim {
  claim (result == :at_couple) == (@dog.aim().degrees().abs() < 21.0)

  way = @dog.aim()
  if way.degrees().abs() < danger_degrees { return :at_couple }
  miss = (way * venue.drip_line).distance_to(@speech.position())
  if miss < venue.speaker_radius * 0.7 { :at_speaker } else { :elsewhere }
}

pub fn Round.ticks_since_bark(self) -> Int? { @barked_at.map(then => @ticks - then) }

// A dog that has snapped holds its pose until the last drop has landed.
pub fn Round.lead_dog(edit self, place: Vector, lead: Lead = :passing) {
  // Only a firm lead, or a drag outside the gold circle, gets the dog out of its seat there.
  spec is_inside = place.distance_to(old @mark()) <= 0.9
  spec can_unseat = lead == :firm or (lead == :dragging and not is_inside)
  claim if is_seated(old @dog, @mark()) and not can_unseat { identical(@dog, old @dog) }

  // A firm lead always gets it up.
  claim if lead == :firm and @phase != :photographed and not @has_snapped {
    not @dog.is_told_to_sit
  }

  if @phase == :photographed or @has_snapped { return }
  if not @stays_sitting(place, lead) { @dog.run_to(place) }
}

// Whether the dog has been told to sit, and takes no notice of this lead.
fn Round.stays_sitting(self, place: Vector, lead: Lead) -> Bool {
  if not @dog.is_told_to_sit { return false }
  is_small_tug = dog.within_reach(place).distance_to(@dog.goal) < stubbornness
  match lead {
    :passing => is_small_tug or @has_seat()
    :dragging => is_small_tug or (@has_seat() and @is_on_mark(place))
    :firm => false
  }
}

// Returns false if this is no time for barking, or the dog is still out of breath.
pub fn Round.bark(edit self) -> Bool {
  if @phase != :speaking { return false }
  if @ticks_since_bark() is some(rest) and rest < bark_rest_ticks { return false }
  @barked_at = @ticks
  @crowd.stampede(@dog.aim())
  true
}

// One press tells the dog to sit, and it takes another to snap.
pub fn Round.sit_or_snap(edit self) {
  // This is spelled out, so that a slip in `can_snap` or `pose` can't change both.
  spec was = old self
  spec is_snap = was.phase is :posing(_)
    and was.dog.is_told_to_sit
    and was.dog.position == was.dog.goal
    and was.dog.position.distance_to(was.mark()) <= 0.9
  claim @has_snapped == (was.has_snapped or is_snap)
  claim if is_snap and was.water.falling.is_empty() { @phase == :photographed }

  // Being quick neither earns nor loses anything.
  claim identical(@water, was.water) and @soaking == was.soaking

  if @can_snap() {
    @has_snapped = true
    @phase = @next_phase()
  } else if @phase is :posing(_) {
    @dog.is_told_to_sit = true
  }
}

pub fn Round.tick(edit self) {
  spec was = old self
  spec is_live = was.phase != :photographed
  claim if is_live { @ticks == was.ticks + 1 }

  // Right up to the photograph, the pool answers to the tilt, gains the rain, and loses just what
  // goes over the hem.
  claim if is_live and was.pool_after_tick() returns (expected, left) {
    identical(@pool, expected) and @water.pooled == left
  }

  // The speaker and the couple get exactly the drops that land on them.
  claim @water.landed.speaker
    == was.water.landed.speaker + arriving(was.water.falling, :speaker, was.slope(), @bodies())
  claim @water.landed.couple
    == was.water.landed.couple + arriving(was.water.falling, :couple, was.slope(), @bodies())

  // The towel works for just as long as the rain falls, and before anything lands.
  spec is_raining =
    is_live and was.outcome() == :unstopped and was.ticks + 1 < 70 * ticks_per_second
  claim (@water.rained > was.water.rained) == is_raining
  claim @soaking.toweled
    == was.soaking.toweled + (if is_raining { min(200, was.soaking.now) } else { 0 })
  claim @soaking.highest == max(was.soaking.highest, @soaking.now)

  // After a snap, the photograph waits only for the water in the air.
  claim if was.has_snapped and @water.falling.is_empty() { @phase == :photographed }

  if @phase == :photographed { return }
  @ticks += 1
  slope = @slope()
  if @is_talking() { @speak() }
  @dog.tick()
  @crowd.tick(@dog.position, slope)
  @spill(@pool.slosh(slope, @water.pooled))

  // What has just been spilled is still far above everyone's head.
  proof new_drops_hit_nobody(was.water.falling, @water.falling, :speaker, slope, @bodies())
  already_hit = @water.landed.speaker
  @traces.tick(@water.fall(slope, @bodies()))
  @soaking.add(@water.landed.speaker - already_hit)
  @phase = @next_phase()
}

// Where the pool should be, and how much should be left of it. Only a claim uses this.
fn Round.pool_after_tick(self) -> (Pool, Int) {
  is_raining = @outcome() == :unstopped and @ticks + 1 < 70 * ticks_per_second
  held = @water.pooled + (if is_raining { @speech.rain } else { 0 })
  var moved = @pool
  overflow = moved.slosh(@slope(), held)
  (moved, max(held - overflow, 0))
}

fn Round.speak(edit self) {
  proved require @phase != :photographed and @outcome() == :unstopped

  @water.rain(@speech.rain)
  @soaking.towel()
  if @ticks % line_ticks == cue_ticks and @line().cue is some(cue) {
    @crowd.sway(cue.heading(@speech.position()) * 0.85)
  }
}

// Water leaves by the part of the hem that the pool is on.
fn Round.spill(edit self, milliliters: Size) {
  proved require @phase != :photographed
  claim has_only_gained(old @water.falling, @water.falling)
  claim @water.pooled == max(old @water.pooled - milliliters, 0)
  claim @water.most_ticks_to_land() <= old @water.most_ticks_to_land()

  if milliliters == 0 { return }
  outward = @pool.center.unit()
  count = milliliters.ceil_div(250).clamp(1, drops_per_tick)
  var left = milliliters
  for made in 0..count {
    invariant @water.pooled == max(old @water.pooled - (milliliters - left), 0)
    invariant made < count or left == 0

    share = left.ceil_div(count - made)
    left -= share
    across = outward.quarter_turn() * (@rng.float() - @rng.float())
    velocity = outward * (0.25 + 0.3 * @rng.float()) + across * 0.2
    @water.spill(share, outward * venue.awning_radius + across * 0.35, velocity)
  }
}

// Nothing is settled while there's water in the air.
fn Round.next_phase(self) -> Phase {
  if not @water.falling.is_empty() { return @phase }
  match @phase {
    :speaking if not @is_talking() => :posing(@ticks)
    :posing(since) if @has_snapped or @ticks >= since + pose_ticks => :photographed
    else => @phase
  }
}

// This is far more than any speech takes. It's only here to show that each one ends.
spec fn Round.most_ticks_left(self) -> Int {
  talking = max(speech_ticks - @ticks, 0)
  posing = match @phase {
    :speaking => pose_ticks + 2
    :posing(since) => max(since + pose_ticks - @ticks, 0) + 1
    :photographed => 0
  }

  talking + talking * @speech.rain * water.fall_ticks + @water.most_ticks_to_land() + posing
}
