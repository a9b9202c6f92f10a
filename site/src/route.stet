// The strip that shows how far a journey has got and whether its hush is ready, and the card at its
// end.
import ./journey { Journey }
import ./rules/timetable { Station, Timetable, leg_ticks }
import ./words

pub view Route(journey: Journey) {
  live timetable = journey.timetable
  live score = journey.score()

  <section class="route" aria-label="The journey">
    <div class="line" style.--progress="{percent_along(@timetable).round_to(1)}%">
      <ol>
        for station in Station.all {
          halt = @timetable.halts.get(Int(station))
          <li
            class={if halt is some(kind) { "halt-{kind.name}" } else { "ahead" }}
            aria-current={if station == @timetable.station { some("step") } else { none }}
          >
            <span class="name">{station.label}</span>
            <small>{halt?.name else ""}</small>
          </li>
        }
      </ol>
    </div>
    if @timetable.has_ended() {
      <div class="result" role="status">
        <strong>{words.carried_past(@score)}</strong>
        <span>{words.soft_stops(@score)}</span>
      </div>
    } else {
      <p class="hush" class.used={journey.is_hush_used} role="status">
        if journey.is_hush_used { "Hush used" } else { "Hush ready" }
      </p>
      <p class="score">"Carried past " <strong>{@score.carried_past}</strong></p>
    }
  </section>
}

// Each leg is a fifth of the line.
fn percent_along(timetable: Timetable) -> F64 {
  of_leg = if timetable.is_halted { 1.0 } else { F64(timetable.elapsed) / F64(leg_ticks) }
  100.0 * (F64(Int(timetable.station)) + of_leg) / F64(Station.all.size)
}
