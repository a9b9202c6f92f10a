// What a passenger does about a head on their shoulder. Weights and patience are both in grams.
import ./sleep { Stage }
import ./ticks

const lightest_head = 4200
pub const heaviest_head = 5800

pub type Weight = Int where 0 <= it <= heaviest_head
pub type HeadWeight = Int where lightest_head <= it <= heaviest_head
pub type Temper = Int where 1000 <= it <= 4500

// A shoulder gets whatever part of a head its own neck no longer holds up. That's rounded down to
// the 100 grams that the page shows, so that the figures there always explain the verdict.
pub fn resting_weight(head: HeadWeight, stage: Stage) -> Weight {
  spec unsupported = head * (100 - stage.tone) / 100
  claim unsupported - 100 < result <= unsupported and result % 100 == 0
  claim result <= head

  // Only those who are dozing or deeper rest on anyone, and they're never too light to matter.
  claim if stage.is_at_least(:dozing) { 4 * result >= 3 * head }

  head * (100 - stage.tone) / 10_000 * 100
}

// Sleep makes anyone more forgiving.
pub fn patience(temper: Temper, stage: Stage) -> Int {
  claim result >= temper
  claim if stage == :awake { result == temper }

  // Otherwise some benches could never become one heap.
  claim if stage == :sound_asleep { result >= heaviest_head }

  temper + mellowing(stage)
}

table mellowing(stage: Stage) -> Int {
  :awake        => 0
  :drowsy       => 300
  :nodding      => 800
  :dozing       => 1800
  :sound_asleep => 4800
}

pub proof fn both_grow_with_sleep(head: HeadWeight, temper: Temper, lighter: Stage, deeper: Stage) {
  require Int(lighter) < Int(deeper)

  claim resting_weight(head, lighter) < resting_weight(head, deeper)
  claim patience(temper, lighter) < patience(temper, deeper)
}

pub proof fn a_heavier_head_leans_no_less(light: HeadWeight, heavy: HeadWeight, stage: Stage) {
  require light <= heavy

  claim resting_weight(light, stage) <= resting_weight(heavy, stage)
}

pub type Reaction = at_ease | stiffening | accepting | edging_away | shrugging

pub fn Reaction.is_answer(self) -> Bool { self is :accepting | :shrugging }

const stiffening_ticks = 130
const edging_ticks = 150
const shrugging_ticks = 60

// If a head is too heavy by no more than this, its bearer tries edging away before they shrug.
const polite_excess = 1200

// A head that has waited this long gets its answer, however it has bounced in the meantime.
const longest_suspense = stiffening_ticks + edging_ticks + 2

// A head that comes back sooner than this is no surprise, and its wait doesn't start over.
const memory_ticks = 2 * ticks.per_second

pub type Shoulder {
  pub readonly reaction: Reaction = :at_ease,
  ticks_left: Int = 0,
  // How long a head has gone without an answer, and how long it's been since one was here.
  ticks_waited: Int = 0,
  ticks_free: Int = memory_ticks,
}
  claim 0 <= @ticks_left <= duration(@reaction)
  claim 0 <= @ticks_waited and 0 <= @ticks_free <= memory_ticks
  claim if @reaction.is_answer() or @ticks_free == memory_ticks { @ticks_waited == 0 }
  claim if @reaction == :stiffening { @ticks_waited + @ticks_left <= stiffening_ticks + 1 }
  claim if @reaction == :edging_away { @ticks_waited <= longest_suspense }

pub fn Shoulder.new() -> Shoulder { Shoulder {} }

table duration(reaction: Reaction) -> Int {
  :stiffening            => stiffening_ticks
  :edging_away           => edging_ticks
  :shrugging             => shrugging_ticks
  :at_ease or :accepting => 0
}

// Plays one tick. `load` is the weight of the head that's on this shoulder, if there is one.
pub fn Shoulder.react(edit self, load: Weight?, patience: Int) {
  claim is_well_mannered(old self, self, load, patience)

  // Nobody changes their mind about a head that they can still bear.
  claim if old @reaction == :accepting and load is some(weight) and weight <= patience {
    @reaction == :accepting
  }

  next = @next_reaction(load, patience)
  @ticks_left = if next == @reaction { max(@ticks_left - 1, 0) } else { duration(next) }
  @reaction = next
  @ticks_free = if load is none { min(@ticks_free + 1, memory_ticks) } else { 0 }
  is_settled = next.is_answer() or @ticks_free == memory_ticks
  @ticks_waited = if is_settled { 0 } else { @ticks_waited + 1 }
}

fn Shoulder.next_reaction(self, load: Weight?, patience: Int) -> Reaction {
  is_busy = @ticks_left > 0
  if @reaction == :shrugging and is_busy { return :shrugging }
  weight = load else return :at_ease

  match @reaction {
    :at_ease if @ticks_free == memory_ticks => :stiffening
    :shrugging => :stiffening
    :stiffening if is_busy => :stiffening
    _ if weight <= patience => :accepting
    _ if @ticks_waited >= longest_suspense => :shrugging
    :edging_away => if is_busy { :edging_away } else { :shrugging }
    else => if weight - polite_excess <= patience { :edging_away } else { :shrugging }
  }
}

// Whether a reaction is right for the head that's there now. A shrug plays out after it has gone.
pub spec fn Shoulder.suits(self, load: Weight?, patience: Int) -> Bool {
  is_in_time = 2 * @ticks_waited <= 5 * ticks.per_second
  match @reaction {
    :at_ease => load is none
    :stiffening => load is not none and is_in_time
    :edging_away => load is some(weight) and weight > patience and is_in_time
    :accepting => load is some(weight) and weight <= patience
    :shrugging => true
  }
}

// The whole rule, for one tick.
pub spec fn is_well_mannered(
  before: Shoulder,
  after: Shoulder,
  load: Weight?,
  patience: Int,
) -> Bool {
  is_bearable = load is some(weight) and weight <= patience
  is_in_order = match (before.reaction, after.reaction) {
    (:shrugging, :shrugging) => after.ticks_left < before.ticks_left
    (_, :shrugging) => load is not none and not is_bearable
    (:stiffening | :shrugging, :stiffening) => true
    (_, :stiffening) => before.reaction == :at_ease and before.ticks_free == memory_ticks
    else => true
  }

  after.suits(load, patience)
    and is_in_order
    and gives_warning(before, after, load, patience)
    and keeps_time(before, after, load)
}

// A new head is stiffened under. One that's only a little too heavy is edged away from before it's
// shrugged off, unless it has already waited for two seconds.
spec fn gives_warning(before: Shoulder, after: Shoulder, load: Weight?, patience: Int) -> Bool {
  weight = load else return true
  if before.reaction == :at_ease and before.ticks_free == memory_ticks {
    return after.reaction == :stiffening
  }

  is_abrupt = after.reaction == :shrugging and before.reaction is not :edging_away | :shrugging
  not is_abrupt or weight > patience + polite_excess or before.ticks_waited >= 2 * ticks.per_second
}

// A wait ends only with an answer, or once the head has been away for long enough to be forgotten.
spec fn keeps_time(before: Shoulder, after: Shoulder, load: Weight?) -> Bool {
  is_over = after.reaction.is_answer() or after.ticks_free == memory_ticks
  after.ticks_free == (if load is none { min(before.ticks_free + 1, memory_ticks) } else { 0 })
    and after.ticks_waited == (if is_over { 0 } else { before.ticks_waited + 1 })
}

// A shoulder at the end of a tick, and what it had to judge.
pub spec data Snapshot { shoulder: Shoulder, load: Weight?, patience: Int }

// This is what those ticks add up to, without trusting a shoulder's own counts. If a head is there,
// is there again two and a half seconds later, and is never away for two seconds in between, then
// it has had its answer. Its weight and the bearer's patience may change at any tick.
pub proof fn every_head_gets_its_answer(start: Shoulder, story: [Snapshot]) {
  require 2 * (story.size - 1) >= 5 * ticks.per_second
  require story[0].load is not none and story[story.size - 1].load is not none
  require is_well_mannered_throughout(start, story) and keeps_coming_back(story)

  claim any at in 0..story.size { story[at].shoulder.reaction is :accepting | :shrugging }

  wait_is_counted(start, story, story.size - 1)
}

spec fn is_well_mannered_throughout(start: Shoulder, story: [Snapshot]) -> Bool {
  every at in 0..story.size { is_well_mannered_at(start, story, at) }
}

spec fn is_well_mannered_at(start: Shoulder, story: [Snapshot], at: Int) -> Bool {
  before = if at == 0 { start } else { story[at - 1].shoulder }
  is_well_mannered(before, story[at].shoulder, story[at].load, story[at].patience)
}

spec fn keeps_coming_back(story: [Snapshot]) -> Bool {
  every at in 0..story.size { ticks_away(story, at) < 2 * ticks.per_second }
}

spec fn ticks_away(story: [Snapshot], at: Int) -> Int {
  require 0 <= at < story.size

  if at == 0 or story[at].load is not none { 0 } else { ticks_away(story, at - 1) + 1 }
}

proof fn wait_is_counted(start: Shoulder, story: [Snapshot], at: Int) {
  require 0 <= at < story.size and story[0].load is not none
  require is_well_mannered_throughout(start, story) and keeps_coming_back(story)

  spec now = story[at]
  claim now.shoulder.suits(now.load, now.patience)
  claim now.shoulder.ticks_free == ticks_away(story, at)
  claim now.shoulder.ticks_waited > at
    or any then in 0..=at { story[then].shoulder.reaction.is_answer() }

  if at > 0 { wait_is_counted(start, story, at - 1) }
}
