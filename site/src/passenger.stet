// A passenger's mind: how deeply they sleep, which way they lean, and what they'll put up with.
import math { tau }
import ./commuters { Commuter }
import ./physics/carriage { Motion }
import ./physics/skeleton { Side }
import ./rules/manners { Reaction, Shoulder, Weight, is_well_mannered }
import ./rules/sleep { Sleep, Stage, deepest, fastest_pace, hushed_pace, stage_depth }
import ./rules/ticks

// A head that lifts off a shoulder for fewer ticks than this is still resting on it.
const contact_memory = 70

// How long someone leaves their head astray before they strain to bring it back. Most heads fall
// back by themselves before then.
table ticks_until_straining(is_in_heap: Bool) -> Int {
  true  => 48
  false => 120
}

// What can startle someone, the stage that it rouses them to, how long they stay bolt upright, and
// whether it stops them toppling into a gap.
pub table Fright | rouses_to: Stage | duration: Int | ends_a_fall: Bool {
  shrug          | :nodding         | 150           | false
  gap            | :nodding         | 150           | false
  brakes         | :nodding         | 110           | false
  newcomer       | :nodding         | 110           | false
  neighbor       | :drowsy          | 150           | false
  poke           | :awake           | 190           | true
  jolt           | :awake           | 150           | false
}

// How long someone stays bolt upright at the end of a nod.
const jerk_ticks = 55

// Someone who's been shrugged off keeps their head to themselves until they've stopped sinking, and
// for this long after. Otherwise two impatient neighbors could take turns waking each other
// forever.
const sheepish_ticks = 6 * ticks.per_second

// How long someone falls into a gap before they catch themselves.
const topple_ticks = 180

const hush_ticks = 2 * ticks.per_second

// What a passenger notices in one tick, besides the heads on their shoulders.
pub data Senses {
  motion: Motion,
  sway: F64,
  // At an end of the bench, this is the only side that has a neighbor.
  only_side: Side?,
  // The way to the middle of the bench, for anyone who isn't there.
  inward: Side?,
  is_head_touching: Bool,
  // Whether their head is somewhere that it mustn't stay.
  is_head_astray: Bool,
  is_in_heap: Bool,
  // What the shoulder that they lean toward is doing.
  welcome: Reaction,
  host_breath_phase: F64,
}

pub type Passenger {
  pub readonly commuter: Commuter,
  pub readonly sleep: Sleep,
  // The way that they lean, or will once they doze off.
  pub readonly side: Side,
  left_shoulder: Shoulder = Shoulder(),
  right_shoulder: Shoulder = Shoulder(),
  // How far a nod has gone. The head jerks upright when this reaches 1.
  pub readonly nod: F64 = 0.0,
  pub readonly breath_phase: F64,
  contact_ticks_left: Int = 0,
  ticks_astray: Int = 0,
  // Whether they've tightened their muscles, to bring their head back to the side that they lean.
  pub readonly is_straining: Bool = false,
  // The patience of the neighbor that they lean toward.
  host_patience: Int = 0,
  // This is none if their last start was only the end of a nod.
  last_fright: Fright? = none,
  startle_ticks_left: Int = 0,
  sheepish_ticks_left: Int = 0,
  topple_ticks_left: Int = 0,
  hush_ticks_left: Int = 0,
}
  // Nobody drops off again in mid-fall.
  claim if @topple_ticks_left > 0 { @sleep.depth <= Int(Stage.nodding) * stage_depth }
  // A hush lasts two seconds at most, and nobody is hushed and roused at once.
  claim 0 <= @hush_ticks_left <= 2 * ticks.per_second
  claim if @hush_ticks_left > 0 { @startle_ticks_left <= 0 and @topple_ticks_left <= 0 }

pub fn Passenger.new(take commuter: Commuter, seat: Int) -> Passenger {
  side: Side = if seat % 2 == 0 { :right } else { :left }
  Passenger { sleep: Sleep(commuter.boards_as), commuter, side, breath_phase: 2.4 * F64(seat) }
}

pub fn Passenger.stage(self) -> Stage { @sleep.stage() }
pub fn Passenger.patience(self) -> Int { manners.patience(@commuter.temper, @stage()) }
pub fn Passenger.is_startled(self) -> Bool { @startle_ticks_left > 0 }

pub fn Passenger.fright(self) -> Fright? {
  if @is_startled() { @last_fright } else { none }
}

pub fn Passenger.is_toppling(self) -> Bool { @topple_ticks_left > 0 }
pub fn Passenger.is_hushed(self) -> Bool { @hush_ticks_left > 0 }
pub fn Passenger.is_sheepish(self) -> Bool { @sheepish_ticks_left > 0 }
pub fn Passenger.is_slack(self) -> Bool { @stage().is_at_least(:dozing) and not @is_sheepish() }

pub fn Passenger.resting_weight(self) -> Weight {
  manners.resting_weight(@commuter.head_weight, @stage())
}

// These are the two figures on a ticket.
pub proof fn figures_grow_with_sleep(earlier: Passenger, later: Passenger) {
  require identical(earlier.commuter, later.commuter) and Int(earlier.stage()) < Int(later.stage())

  claim earlier.resting_weight() < later.resting_weight() and earlier.patience() < later.patience()
}

pub fn Passenger.shoulder(self, side: Side) -> read Shoulder {
  if side == :left { @left_shoulder } else { @right_shoulder }
}

pub fn Passenger.reaction(self, side: Side) -> Reaction { @shoulder(side).reaction }

// Whether their head is on the neighbor that they lean toward.
pub fn Passenger.is_resting(self) -> Bool { @is_slack() and @contact_ticks_left > 0 }

// Someone whose own head wouldn't be welcome only props their neighbor up.
pub fn Passenger.is_leaning_back(self) -> Bool {
  @reaction(@side) == :accepting
    and @stage() != :awake
    and not @is_sheepish()
    and @resting_weight() <= @host_patience
}

// The side of the head that they object to most, if they object to either.
pub fn Passenger.bothered_side(self) -> Side? {
  // A milder reaction on the other shoulder never hides a shrug, or edging away.
  spec shown = if result is some(side) { @reaction(side) } else { Reaction.at_ease }
  claim if @stage() != :sound_asleep {
    every side: Side {
      match @reaction(side) {
        :shrugging => shown == :shrugging
        :edging_away => shown is :edging_away | :shrugging
        else => true
      }
    }
  }

  if @stage() == :sound_asleep { return none }
  worse: Side = if annoyance(@reaction(:right)) > annoyance(@reaction(:left)) {
    :right
  } else {
    :left
  }

  if annoyance(@reaction(worse)) > 0 { worse } else { none }
}

table annoyance(reaction: Reaction) -> Int {
  :at_ease or :accepting => 0
  :stiffening            => 1
  :edging_away           => 2
  :shrugging             => 3
}

fn Passenger.is_tense(self) -> Bool { @bothered_side() is not none }

pub fn Passenger.tick(edit self, senses: Senses) {
  claim @sleep.depth
    <= old @sleep.depth + (if old @is_hushed() { hushed_pace } else { fastest_pace })
  claim follows_hush(old self, self, senses.motion)
  claim if old @is_newly_woken_by_neighbor() { @is_roused() }
  claim if senses.motion == :still { Int(@stage()) <= max(Int(old @stage()), Int(Stage.nodding)) }
  claim if senses.motion == :rough { @stage() == :awake }
  claim rests_as_felt(old self, self, senses.is_head_touching, senses.welcome)
  claim if old @sleeps_on(old @side) and senses.is_restful(old @side) { @sleeps_on(old @side) }

  @startle_ticks_left = max(@startle_ticks_left - 1, 0)
  @hush_ticks_left = max(@hush_ticks_left - 1, 0)
  @feel_contact(senses)
  @feel_astray(senses)
  @drift(senses)
  @turn_to(senses.only_side else @preferred_side(senses))
  @keep_toppling()
  @keep_nodding()
  @breathe(senses.host_breath_phase)
}

pub spec fn Passenger.is_roused(self) -> Bool {
  not @stage().is_at_least(:dozing) and (@is_toppling() or @fright() is not none)
}

pub spec fn Passenger.is_newly_woken_by_neighbor(self) -> Bool {
  @last_fright == Fright.neighbor
    and @startle_ticks_left == Fright.neighbor.duration
    and not @stage().is_at_least(:nodding)
}

// Over one tick, a hush runs down and sinks its passenger, unless they're roused. None starts.
pub spec fn follows_hush(before: Passenger, after: Passenger, motion: Motion) -> Bool {
  if not after.is_hushed() { return before.hush_ticks_left <= 1 or after.is_roused() }
  after.hush_ticks_left == before.hush_ticks_left - 1
    and after.sleep.depth >= before.sleep.depth
    and (motion != :gentle or after.sleep.depth == min(before.sleep.depth + hushed_pace, deepest))
}

// A passenger at the end of a tick, and how the ride felt.
pub spec data Snapshot { person: Passenger, motion: Motion }

// This is what those ticks add up to. Someone who has just been hushed, and isn't roused, stays
// hushed for just two seconds, and is sound asleep once the ride has been gentle for half a second.
pub proof fn a_hush_works(story: [Snapshot], at: Int) {
  require 0 <= at < story.size and at <= 2 * ticks.per_second
  require story[0].person.is_newly_hushed()
  require every tick in 1..story.size {
    follows_hush(story[tick - 1].person, story[tick].person, story[tick].motion)
      and not story[tick].person.is_roused()
  }

  spec now = story[at].person
  spec gentle_ticks = story[1..at + 1].count(snapshot => snapshot.motion == :gentle)
  claim now.is_hushed() == (at < 2 * ticks.per_second)
  claim if now.is_hushed() and 2 * gentle_ticks >= ticks.per_second { now.stage() == :sound_asleep }
  claim now.hush_ticks_left == 2 * ticks.per_second - at
  claim if now.is_hushed() { now.sleep.depth >= min(gentle_ticks * hushed_pace, deepest) }

  if at > 0 { a_hush_works(story, at - 1) }
}

pub spec fn Passenger.is_newly_hushed(self) -> Bool { @hush_ticks_left == 2 * ticks.per_second }

pub spec fn Passenger.sleeps_on(self, side: Side) -> Bool {
  @stage() == :sound_asleep and @is_resting() and @side == side
}

// Whether there's nothing to move a sleeper in the heap who leans that way.
pub spec fn Senses.is_restful(self, side: Side) -> Bool {
  @is_in_heap
    and @welcome == :accepting
    and @motion != :rough
    and @inward != side.opposite()
    and @only_side != side.opposite()
}

// A slack head that touches a neighbor is noticed, no other comes to rest, and a shrug dislodges
// it.
pub spec fn rests_as_felt(
  before: Passenger,
  after: Passenger,
  is_touching: Bool,
  welcome: Reaction,
) -> Bool {
  if welcome == :shrugging and before.is_resting() { return not after.is_resting() }
  if after.side != before.side or not after.is_slack() { return not after.is_resting() }
  if is_touching { return after.is_resting() }
  if not before.is_resting() { return not after.is_resting() }
  after.contact_ticks_left <= before.contact_ticks_left
}

// Each load is the weight of the head on that shoulder, if there is one.
pub fn Passenger.judge(edit self, left_load: Weight?, right_load: Weight?, host_patience: Int) {
  claim is_well_mannered(old @left_shoulder, @left_shoulder, left_load, @patience())
  claim is_well_mannered(old @right_shoulder, @right_shoulder, right_load, @patience())
  claim @has_only_reacted(old self)

  @left_shoulder.react(left_load, @patience())
  @right_shoulder.react(right_load, @patience())
  @host_patience = host_patience
}

pub spec fn Passenger.has_only_reacted(self, before: Passenger) -> Bool {
  identical(self, Passenger {
    ..before,
    left_shoulder: @left_shoulder,
    right_shoulder: @right_shoulder,
    host_patience: @host_patience,
  })
}

// In the heap, a head that's been accepted keeps its place, though a sway may lift it for a while.
fn Passenger.feel_contact(edit self, senses: Senses) {
  is_settled = senses.is_in_heap and senses.welcome == :accepting
  if senses.is_head_touching {
    @contact_ticks_left = contact_memory
  } else if not @is_resting() {
    @contact_ticks_left = 0
  } else if not is_settled {
    @contact_ticks_left = max(@contact_ticks_left - 1, 0)
  }
}

// The count only ever runs back down, so it doesn't start over when a head bounces, or when a heap
// forms or ends.
fn Passenger.feel_astray(edit self, senses: Senses) {
  @ticks_astray = if senses.is_head_astray { @ticks_astray + 1 } else { max(@ticks_astray - 1, 0) }
  @is_straining = @is_slack() and @ticks_astray >= ticks_until_straining(senses.is_in_heap)
}

fn Passenger.drift(edit self, senses: Senses) {
  if senses.motion == :rough {
    @startle(:jolt)
  } else if senses.welcome == :shrugging and @is_resting() {
    // A sound sleeper is thrown off too, but sleeps through it.
    if @stage() != :sound_asleep { @startle(:shrug) }
    @sheepish_ticks_left = sheepish_ticks
    @turn_to(@side.opposite())
  } else if @is_hushed() or (not @is_tense() and not @is_toppling()) {
    depth_before = @sleep.depth
    @sleep.sink(@pace(senses.motion))
    if @sleep.depth == depth_before { @sheepish_ticks_left = max(@sheepish_ticks_left - 1, 0) }
  }
}

// Boredom is enough to set someone nodding, but only rocking takes them further, hushed or not.
fn Passenger.pace(self, motion: Motion) -> Int {
  if motion == :gentle {
    return if @is_hushed() { hushed_pace } else { @commuter.sleepiness }
  }

  if @stage().is_at_least(:nodding) { 0 } else { 2 }
}

// Nobody sleeps bolt upright or in mid-fall, so this ends a start or a topple.
pub fn Passenger.hush(edit self) {
  claim @has_only_been_hushed(old self)

  @hush_ticks_left = hush_ticks
  @startle_ticks_left = 0
  @topple_ticks_left = 0
}

pub spec fn Passenger.has_only_been_hushed(self, before: Passenger) -> Bool {
  @is_newly_hushed() and identical(self, Passenger {
    ..before,
    hush_ticks_left: @hush_ticks_left,
    startle_ticks_left: 0,
    topple_ticks_left: 0,
  })
}

pub fn Passenger.startle(edit self, fright: Fright) {
  claim @sleep.depth <= old @sleep.depth

  @rouse(fright)
  @last_fright = fright
  @startle_ticks_left = fright.duration
  @sheepish_ticks_left = 0
  if fright.ends_a_fall { @topple_ticks_left = 0 }
}

// The shoulder that they were resting on has gone. They're startled only when they catch
// themselves.
pub fn Passenger.topple(edit self) {
  claim @is_toppling() and Int(@stage()) == min(Int(old @stage()), Int(Stage.nodding))

  @rouse(:gap)
  @topple_ticks_left = topple_ticks
}

fn Passenger.rouse(edit self, fright: Fright) {
  @sleep.rouse_to(fright.rouses_to)
  @hush_ticks_left = 0
}

fn Passenger.keep_toppling(edit self) {
  if not @is_toppling() { return }
  @topple_ticks_left -= 1
  if not @is_toppling() { @startle(:gap) }
}

fn Passenger.preferred_side(self, senses: Senses) -> Side {
  is_tipped_over = senses.sway * @side.sign < -0.02

  // Rocking rolls sound sleepers toward the middle, which is what makes one heap out of pairs.
  if @stage() == :sound_asleep and senses.inward is some(inward) {
    return if is_tipped_over { inward } else { @side }
  }

  if @is_resting() or @is_toppling() or @reaction(@side) == :accepting { return @side }
  if @reaction(@side.opposite()) == :accepting { return @side.opposite() }
  if is_tipped_over and not @is_slack() { @side.opposite() } else { @side }
}

fn Passenger.turn_to(edit self, side: Side) {
  if side != @side { @contact_ticks_left = 0 }
  @side = side
}

// A heavier head sinks sooner.
fn Passenger.keep_nodding(edit self) {
  if @stage() != :nodding or @is_hushed() or @is_startled() or @is_tense() or @is_leaning_back() {
    @nod = 0.0
    return
  }

  @nod += F64(@commuter.head_weight - 2000) / 9000.0 * ticks.seconds

  // The jerk upright is a reflex, and no fright. If it cost any sleep, nobody would get past
  // nodding.
  if @nod >= 1.0 {
    @last_fright = none
    @startle_ticks_left = jerk_ticks
  }
}

// A resting sleeper falls into step with the chest that they lie on.
fn Passenger.breathe(edit self, host_phase: F64) {
  seconds_a_breath = 2.0 + 0.1 * F64(@commuter.sleepiness) + 0.35 * F64(Int(@stage()))
  catching_up = if @is_resting() { (host_phase - @breath_phase).sin() } else { 0.0 }
  @breath_phase =
    (@breath_phase + (tau / seconds_a_breath + catching_up) * ticks.seconds).floor_mod(tau)
}
