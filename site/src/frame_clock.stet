// Turns the screen's frames into ticks, while anything on the table is moving.
import ./session
import ./slide { tick_seconds }

task keep_time {
  run while session.phase != :resting

  var last_frame = await Window.next_frame(), ticks_owed = 0.0
  loop {
    now = await Window.next_frame()

    // A hidden tab gets no frames, and the slide should wait there until the player is back.
    ticks_owed += ((now - last_frame) / 1000.0).clamp(0.0, 0.25) / tick_seconds
    last_frame = now
    session.advance(Int(ticks_owed))
    ticks_owed -= ticks_owed.floor()
  }
}
