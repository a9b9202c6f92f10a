// What floats above the bench: remarks, snores, notes of music and the heap's one dream.
import ../passenger { Passenger }
import ../physics/skeleton { Skeleton }
import ../physics/vector { Vector }
import ../words
import ./svg

pub view Murmurs(person: Passenger, seat: Int, frame: Skeleton) {
  if words.remark(person, seat) is some(remark) {
    // It's over the seat and not the head, so that two neighbors' remarks don't overlap.
    <g transform={svg.placed(Vector(frame.hips().x, -256.0))}>
      <Remark text={remark}/>
    </g>
  } else if person.stage().is_at_least(:dozing) {
    // The key starts all the puffs afresh when more are added, which keeps them evenly spaced.
    <g key={person.stage()} transform={svg.placed(frame.head() + Vector(8.0, -44.0))}>
      for puff in 0..(if person.stage() == :dozing { 1 } else { 3 }) {
        <path
          class="snore"
          d="M -5 -6 h 10 l -10 12 h 10"
          style.animation-delay="{-1400 * puff - 370 * seat}ms"
        />
      }
    </g>
  }
  if person.is_hushed() { <Notes over={frame.head()}/> }
}

// They keep to the left, since snores drift to the right.
view Notes(over: Vector) {
  <g class="notes" transform={svg.placed(over)}>
    for index, (x, y) in [(-42, -48), (-22, -66), (2, -76)] key index {
      <path
        class="note"
        d="M {x} {y} a 6.5 5 0 1 1 -4 -4.6 v -19 h 4 q 1 4 7 7 q 3 4 0 9 q 0 -6 -7 -8 Z"
        style.animation-delay="{-400 * index}ms"
      />
    }
  </g>
}

pub view Remark(text: Str) {
  live width = 36.0 + 8.0 * F64(text.char_count())

  <g class="remark">
    <rect class="paper inked" x={-@width / 2.0} y="-17" width={@width} height="34" rx="17"/>
    <path class="paper inked" d="M -7 16 l 7 10 l 7 -10"/>
    <rect class="paper" x="-10" y="12" width="20" height="4"/>
    <text y="5.5">{text}</text>
  </g>
}

pub view Dream() {
  <g class="dream">
    <circle class="cloud" cx="-4" cy="-200" r="5"/>
    <circle class="cloud" cx="8" cy="-216" r="8"/>
    <g transform="translate(0 -290)">
      <path
        class="cloud"
        d="M -96 38 a 30 30 0 0 1 -14 -56 a 36 32 0 0 1 56 -28 a 42 32 0 0 1 62 -6 a 44 34 0 0 1 68 12 a 32 30 0 0 1 40 34 a 25 25 0 0 1 -24 44 a 50 30 0 0 1 -62 10 a 52 30 0 0 1 -62 0 a 50 30 0 0 1 -64 -10 Z"
      />
      <path class="meadow" d="M -84 33 H 84"/>
      <path class="fence" d="M -9 31 v -22 M 9 31 v -22 M -15 15 h 30 M -15 24 h 30"/>
      <g class="sheep inked">
        <path d="M -9 -12 l -5 12 M 8 -12 l 5 12"/>
        <path
          class="paper"
          d="M -15 -12 a 8 8 0 0 1 -1 -15 a 9 9 0 0 1 15 -5 a 9 9 0 0 1 15 5 a 8 8 0 0 1 0 15 a 10 10 0 0 1 -14 3 a 10 10 0 0 1 -15 -3 Z"
        />
        <ellipse class="ink" cx="20" cy="-24" rx="7" ry="5"/>
      </g>
    </g>
  </g>
}
