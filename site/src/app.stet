import ./controls { Controls }
import ./drawing/scene { Scene }
import ./hand
import ./physics/skeleton { Side }
import ./ride
import ./roster { Roster }
import ./route { Route }

table arrow(key: Str) -> Side? {
  "ArrowLeft"  => Side.left
  "ArrowRight" => Side.right
  else         => none
}

fn press_key(event: KeyEvent) {
  // With these held, an arrow goes back or forward in the browser.
  if event.alt or event.ctrl or event.meta { return }
  side = arrow(event.key) else return
  event.prevent_default()
  hand.hold_arrow(side)
}

// An arrow that's let go under a context menu isn't reported, and on a Mac, nor is one that's let
// go while ⌘ is down.
fn release_key(event: KeyEvent) {
  if event.key == "Meta" { hand.release_arrows() }
  if arrow(event.key) is some(side) { hand.release_arrow(side) }
}

// The train's number is in the address, so a link brings back the same passengers.
view Page(edit train: Int = ride.first_train) at "/" {
  var shows_x_ray = false

  task board {
    restart on @train

    ride.board(@train)
  }

  <main
    class="dark"
    on.keydown={press_key(event)}
    on.keyup={release_key(event)}
    on.contextmenu={hand.release_arrows()}
  >
    <header>
      <h1>"The Nodding Carriage " <small>"No. {@train}"</small></h1>
      <p>
        "Drag the carriage to and fro"
        <span class="wide-only">", or hold ← and → in turn"</span> ". Tap a passenger to poke them."
      </p>
    </header>
    if ride.journey is some(journey) { <Route journey={journey}/> }
    <Scene shows_x_ray={@shows_x_ray}/>
    <Controls
      shows_x_ray={edit @shows_x_ray}
      on.start_journey={ride.start_journey(@train)}
      on.next_train={@train = @train.checked_add(1) else 1}
    />
    <Roster/>
  </main>
}
