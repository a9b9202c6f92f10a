import ./controls { Controls }
import ./drawing/scene { Scene }
import ./hand
import ./physics/skeleton { Side }
import ./roster { Roster }

table arrow(key: Str) -> Side? {
  "ArrowLeft"  => Side.left
  "ArrowRight" => Side.right
  else         => none
}

fn press_key(event: KeyEvent) {
  // With these held, an arrow goes back or forward in the browser.
  if event.alt or event.ctrl or event.meta { return }
  side = arrow(event.key) else return
  event.prevent_default()
  hand.hold_arrow(side)
}

view Page() {
  var shows_x_ray = false

  <main
    class="dark"
    on.keydown={press_key(event)}
    on.keyup={if arrow(event.key) is some(side) { hand.release_arrow(side) }}
  >
    <header>
      <h1>"The Nodding Carriage"</h1>
      <p>
        "Drag the carriage to and fro"
        <span class="wide-only">", or hold ← and → in turn"</span> "."
      </p>
    </header>
    <Scene shows_x_ray={@shows_x_ray}/>
    <Controls shows_x_ray={edit @shows_x_ray}/>
    <Roster/>
  </main>
}
