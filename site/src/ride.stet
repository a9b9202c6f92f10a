// The page's state: the bench that's being rocked, any journey it's on, and the loop that plays it.
import ./bench { Bench }
import ./commuters
import ./hand
import ./journey as journeys { Journey }
import ./physics/easing { eased }
import ./rules/ticks

pub const first_train = 1842

type Ride = endless(Bench) | journey(Journey)

var ride = Ride.endless(bench_on(first_train))

pub live current: Bench = match @ride {
  :endless(bench) => bench
  :journey(journey) => journey.bench
}

pub live journey: Journey? = if @ride is :journey(journey) { journey } else { none }

// Night falls as the bench falls asleep. It lags behind, so that a jolt doesn't make the sky flash.
pub var darkness = 0.0

// A narrow screen gets a shorter bench, so that the faces are still large enough to read.
fn bench_on(train: Int) -> Bench {
  (width, _) = Window.size()
  seats = if width < 880 { 4 } else if width < 1220 { 5 } else { commuters.most_seats }
  bench.on_train(train, seats)
}

pub fn board(train: Int) {
  hand.change_trains()
  @ride = :endless(bench_on(train))
}

// It's the same train, so it has as many seats, even if the window has changed.
pub fn start_journey(train: Int) {
  hand.change_trains()
  @ride = :journey(journeys.on_train(train, @current.passengers.size))
}

pub fn poke(seat: Int) {
  match edit @ride {
    :endless(bench) => bench.poke(seat)
    :journey(journey) => journey.poke(seat)
  }
}

pub fn can_hush(seat: Int) -> Bool {
  match @ride {
    :endless(bench) => bench.can_hush(seat)
    :journey(journey) => journey.can_hush(seat)
  }
}

pub fn hush(seat: Int) {
  match edit @ride {
    :endless(bench) => bench.hush(seat)
    :journey(journey) => journey.hush(seat)
  }
}

fn advance(frame: ticks.Frame, pull: F64?) {
  match edit @ride {
    :endless(bench) => bench.advance(frame, pull)
    :journey(journey) => journey.advance(frame, pull)
  }
}

task play {
  var last_frame = await Window.next_frame()
  var ticks_due = 0.0, ticks_played = 0
  loop {
    now = await Window.next_frame()

    // A hidden tab gets no frames, so a long gap counts as a short one.
    ticks_due =
      min(ticks_due + (now - last_frame) / 1000.0 / ticks.seconds, F64(ticks.most_per_frame))
    last_frame = now
    frame = ticks_due.round().to_int_clamped(0, ticks.most_per_frame)
    ticks_due -= F64(frame)
    ticks_played += frame
    advance(frame, hand.pull(ticks_played))
    for _ in 0..frame {
      @darkness = eased(@darkness, @current.drowsiness().powi(3), 0.8)
    }
  }
}
