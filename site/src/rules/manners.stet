// What a passenger does about a head on their shoulder. Weights and patience are both in grams.
import ./sleep { Stage }
import ./ticks

const lightest_head = 4200
pub const heaviest_head = 5800

pub type Weight = Int where 0 <= it <= heaviest_head
pub type HeadWeight = Int where lightest_head <= it <= heaviest_head
pub type Temper = Int where 1000 <= it <= 4500

// A shoulder gets whatever part of a head its own neck no longer holds up. That's rounded down to
// the 100 grams that the page shows, so that the figures there always explain the verdict.
pub fn resting_weight(head: HeadWeight, stage: Stage) -> Weight {
  spec unsupported = head * (100 - stage.tone) / 100
  claim unsupported - 100 < result <= unsupported and result % 100 == 0
  claim result <= head

  // Only those who are dozing or deeper rest on anyone, and they're never too light to matter.
  claim if stage.is_at_least(:dozing) { 4 * result >= 3 * head }

  head * (100 - stage.tone) / 10_000 * 100
}

// Sleep makes anyone more forgiving.
pub fn patience(temper: Temper, stage: Stage) -> Int {
  claim result >= temper
  claim if stage == :awake { result == temper }

  // Otherwise some benches could never become one heap.
  claim if stage == :sound_asleep { result >= heaviest_head }

  temper + mellowing(stage)
}

table mellowing(stage: Stage) -> Int {
  :awake        => 0
  :drowsy       => 300
  :nodding      => 800
  :dozing       => 1800
  :sound_asleep => 4800
}

pub proof fn both_grow_with_sleep(head: HeadWeight, temper: Temper, lighter: Stage, deeper: Stage) {
  require Int(lighter) < Int(deeper)

  claim resting_weight(head, lighter) < resting_weight(head, deeper)
  claim patience(temper, lighter) < patience(temper, deeper)
}

pub proof fn a_heavier_head_leans_no_less(light: HeadWeight, heavy: HeadWeight, stage: Stage) {
  require light <= heavy

  claim resting_weight(light, stage) <= resting_weight(heavy, stage)
}

pub type Reaction = at_ease | stiffening | accepting | edging_away | shrugging

const stiffening_ticks = 130
const edging_ticks = 150
const shrugging_ticks = 60

// If a head is too heavy by no more than this, its bearer tries edging away before they shrug.
const polite_excess = 1200

// A head that has waited this long gets its answer, however it has bounced in the meantime.
const longest_suspense = stiffening_ticks + edging_ticks + 2

// A head that comes back sooner than this is no surprise, and its wait doesn't start over.
const memory_ticks = 2 * ticks.per_second

pub type Shoulder {
  pub readonly reaction: Reaction = :at_ease,
  ticks_left: Int = 0,
  // How long a head has gone without an answer, and how long it's been since one was here.
  ticks_waited: Int = 0,
  ticks_free: Int = memory_ticks,
}
  claim 0 <= @ticks_left <= duration(@reaction)

pub fn Shoulder.new() -> Shoulder { Shoulder {} }

table duration(reaction: Reaction) -> Int {
  :stiffening            => stiffening_ticks
  :edging_away           => edging_ticks
  :shrugging             => shrugging_ticks
  :at_ease or :accepting => 0
}

// Plays one tick. `load` is the weight of the head that's on this shoulder, if there is one.
pub fn Shoulder.react(edit self, load: Weight?, patience: Int) {
  claim if @reaction == :accepting { load is some(weight) and weight <= patience }
  claim if @reaction == :edging_away or (@reaction == :shrugging and old @reaction != :shrugging) {
    load is some(weight) and weight > patience
  }

  // Nobody changes their mind about a head that they can still bear.
  claim if old @reaction == :accepting and load is some(weight) and weight <= patience {
    @reaction == :accepting
  }

  next = @next_reaction(load, patience)
  @ticks_left = if next == @reaction { max(@ticks_left - 1, 0) } else { duration(next) }
  @reaction = next
  @ticks_free = if load is none { min(@ticks_free + 1, memory_ticks) } else { 0 }
  is_settled = next is :accepting | :shrugging or @ticks_free == memory_ticks
  @ticks_waited = if is_settled { 0 } else { @ticks_waited + 1 }
}

fn Shoulder.next_reaction(self, load: Weight?, patience: Int) -> Reaction {
  is_busy = @ticks_left > 0
  if @reaction == :shrugging and is_busy { return :shrugging }
  weight = load else return :at_ease

  match @reaction {
    :at_ease if @ticks_free == memory_ticks => :stiffening
    :shrugging => :stiffening
    :stiffening if is_busy => :stiffening
    _ if weight <= patience => :accepting
    _ if @ticks_waited >= longest_suspense => :shrugging
    :edging_away => if is_busy { :edging_away } else { :shrugging }
    else => if weight - polite_excess <= patience { :edging_away } else { :shrugging }
  }
}

// This stands for a head that lands on a free shoulder and stays there until it gets its answer.
// The page never calls it. It's here so that its claim can state the whole rule.
pub fn verdict_on(weight: Weight, patience: Int) -> Reaction {
  claim result == if weight <= patience { Reaction.accepting } else { Reaction.shrugging }

  var shoulder = Shoulder()
  for tick in 0..=longest_suspense {
    invariant match shoulder.reaction {
      :at_ease => tick == 0
      :stiffening => tick + shoulder.ticks_left <= stiffening_ticks + 1
      :edging_away => tick + shoulder.ticks_left <= stiffening_ticks + edging_ticks + 2
      else => false
    }

    shoulder.react(weight, patience)
    if shoulder.reaction is :accepting | :shrugging { break }
  }

  shoulder.reaction
}
