import ./controls { Controls }
import ./drawing/scene { Scene }
import ./hand { ArrowKeys }
import ./ride
import ./roster { Roster }
import ./route { Route }

// The train's number is in the address, so a link brings back the same passengers.
view Page(edit train: Int = ride.first_train) at "/" {
  var shows_x_ray = false

  task board {
    restart on @train

    ride.board(@train)
  }

  <ArrowKeys class="dark">
    <header>
      <h1>"The Nodding Carriage " <small>"No. {@train}"</small></h1>
      <p>
        "Drag the carriage to and fro"
        <span class="wide-only">", or hold ← and → in turn"</span> ". Tap a passenger to poke them."
      </p>
    </header>
    if ride.journey is some(journey) { <Route journey={journey}/> }
    <Scene shows_x_ray={@shows_x_ray}/>
    <Controls
      shows_x_ray={edit @shows_x_ray}
      on.start_journey={ride.start_journey(@train)}
      on.next_train={@train = @train.checked_add(1) else 1}
    />
    <Roster/>
  </ArrowKeys>
}
