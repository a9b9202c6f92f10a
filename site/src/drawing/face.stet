// A face is drawn round the origin, for a head whose radius is 30.
import ../passenger { Passenger }
import ../physics/skeleton { Side }

pub type Expression = blank | heavy | shut | content | snoring | wary | cross | startled

pub fn expression_of(person: Passenger) -> Expression {
  if person.is_startled() { return :startled }
  if person.is_toppling() { return :shut }
  if person.bothered_side() is some(side) {
    return if person.reaction(side) == :stiffening { :wary } else { :cross }
  }

  if person.is_leaning_back() { return :content }
  match person.stage() {
    :awake => :blank
    :drowsy => :heavy
    :nodding if person.nod < 0.35 => :heavy
    :nodding | :dozing => :shut
    :sound_asleep => if person.commuter.sleepiness % 2 == 0 { :snoring } else { :content }
  }
}

// This is the right eyebrow, and the left mirrors it.
table eyebrow(expression: Expression) -> Str {
  :startled => "M 6 -13 q 6 -5 12 -1"
  :wary     => "M 6 -12 l 11 2"
  :cross    => "M 5 -6 l 12 -5"
  :blank    => "M 7 -8 q 5 -2 10 0"
  else      => "M 7 -8 q 6 0 10 3"
}

table mouth(expression: Expression) -> Str {
  :content => "M -7 15 q 7 6 14 0"
  :cross   => "M -6 19 q 6 -5 12 0"
  :wary    => "M -7 17 l 4 -1 l 3 1 l 4 -1 l 3 1"
  :shut    => "M -3 17 h 6"
  else     => "M -5 17 q 5 1.5 10 0"
}

// `gaze` runs from -1, which is to the left, to 1.
pub view Face(expression: Expression, gaze: F64, breath: F64, has_glasses: Bool) {
  <g class="face {expression.name}">
    for side in Side.all {
      <g transform="scale({side.sign} 1)">
        <ellipse class="cheek" cx="17" cy="10" rx="5.5" ry="3.5"/>
        <path class="feature" d={eyebrow(expression)}/>
        <Eye expression={expression} gaze={gaze * side.sign}/>
        if has_glasses {
          <circle class="glasses" cx="12" cy="1" r="9.5"/>
          <path class="glasses" d="M 0 -1 h 2.5 M 21.5 -1 l 6 -2"/>
        }
      </g>
    }
    <path class="nose" d="M -3 9 q 3 3 6 0"/>
    match expression {
      :startled => <ellipse class="ink" cy="19" rx="3.5" ry="4.5"/>
      :snoring => <ellipse class="ink" cy="17.5" rx="4" ry={(1.5 + 2.5 * breath).round_to(1)}/>
      else => <path class="feature" d={mouth(expression)}/>
    }
  </g>
}

view Eye(expression: Expression, gaze: F64) {
  match expression {
    :startled | :wary | :cross => {
      <ellipse
        class="eyeball"
        cx="11.5"
        cy="0.5"
        rx="6.3"
        ry={if expression == :cross { 4.2 } else { 6.8 }}
      />
      <circle class="ink" cx={11.5 + 3.2 * gaze} cy="1" r="2.5"/>
    }
    :blank => <ellipse class="ink" cx="11.5" cy="1" rx="2.8" ry="3.5"/>
    :heavy => {
      <path class="ink" d="M 8.5 1.5 a 3 3.2 0 0 0 6 0 Z"/>
      <path class="feature" d="M 6.5 1 l 10 0.8"/>
    }
    :shut | :content | :snoring => <path class="feature" d="M 6.5 1.5 q 5 4.5 10 0"/>
  }
}
