// Says when the table pings its sender, and when it takes the sender for dead. Nothing here waits.
import /share/protocol { ping_interval, silence_limit }

pub type Heartbeat { next_ping: MonotonicTime, dead_at: MonotonicTime }

pub fn Heartbeat.new(now: MonotonicTime) -> Heartbeat {
  Heartbeat { next_ping: now + ping_interval, dead_at: now + silence_limit }
}

// Returns whether a ping is due, and if so counts it as sent.
pub fn Heartbeat.take_ping(edit self, now: MonotonicTime) -> Bool {
  if now < @next_ping { return false }
  @next_ping = now + ping_interval
  true
}

// Any whole request is a sign of life.
pub fn Heartbeat.hear(edit self, now: MonotonicTime) { @dead_at = now + silence_limit }

// How long the table may wait for something to happen, or none if the sender has been silent for
// too long.
pub fn Heartbeat.time_to_wait(self, now: MonotonicTime) -> Duration? {
  if now >= @dead_at { return none }
  min(@next_ping, @dead_at) - now
}

test "a ping is due each second, and five seconds without a request are too long" {
  began = Clock.monotonic()
  var heartbeat = Heartbeat(began)
  expect not heartbeat.take_ping(began + 999ms)
  expect heartbeat.take_ping(began + 1s) and not heartbeat.take_ping(began + 1s)
  expect heartbeat.time_to_wait(began + 1.2s) == 800ms

  heartbeat.hear(began + 1.5s)
  expect heartbeat.take_ping(began + 6s)
  expect heartbeat.time_to_wait(began + 6s) == 500ms
  expect heartbeat.time_to_wait(began + 6.5s) is none
}
