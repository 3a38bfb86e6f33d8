// How long there is until the archive closes.
import storage
import time
import ../state/desk

const urgent_minutes = 15

live closing = storage.slot<time.TimeOfDay?>("closing-time", none)

pub view Countdown() {
  var now = minute_of_day()

  task follow_clock {
    run while @closing.value is not none

    loop {
      @now = minute_of_day()
      await sleep(10s)
    }
  }

  <div class="countdown">
    <label>
      "Archive closes"
      <input
        id="closing"
        type="time"
        value={@closing.value}
        on.change={@closing.set(value)}
        on.keydown.enter.prevent={desk.focus()}
      />
    </label>
    if @closing.value is some(at) {
      left = at.ms_since_midnight() / 60_000 - @now
      <b role="timer" class.urgent={left <= urgent_minutes}>
        if left > 0 { "{left} min left" } else { "Closed" }
      </b>
    }
  </div>
}

fn minute_of_day() -> Int {
  (Clock.now().ms() / 60_000 + Window.utc_offset_minutes()).floor_mod(24 * 60)
}
