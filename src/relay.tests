// A relay that stands between senders and the table in a scene, and plays a link that's slow or
// keeps dropping. To hold up a command, use src/tunnel.tests.
import net
import tasks
import server/scenarios { host, wait }

pub const address = "relay:7001"

pub data Quality {
  rate: Int? = none,                      // How many of the table's bytes it passes on in a second.
  lifetime: Duration = forever,           // It ends each connection after this long,
  bad_for: Duration = forever,            // unless that began after this much of the scene.
  down: (Duration, Duration) = (0s, 0s),  // Between these times, it hangs up on new ones.
}

// The relay runs until the scene returns.
pub fn with_relay(quality: Quality, scene: fn()) {
  tasks.cancel_when(
    () => {
      wait(10ms)
      scene()
    },
    () => host("relay").run_function(() => {
      listener = net.listen("0.0.0.0", 7001)
      began = Clock.monotonic()
      tasks.workers(
        max_tasks: 8,
        () => listener.next_client(),
        near => {
          age = Clock.monotonic() - began
          if quality.down.0 <= age < quality.down.1 { return }
          tasks.limit_waits(
            if age < quality.bad_for { quality.lifetime } else { forever },
            () => carry(near, quality),
          )
        },
      )
    }),
  )
}

// Whichever end hangs up, the relay hangs up on the other.
fn carry(near: net.Conn, quality: Quality) {
  far = net.connect("server", 8090) catch _ { return }
  tasks.cancel_when(
    () => pass_reports(far, near, quality.rate) catch _ {},
    () => pass_requests(near, far) catch _ {},
  )
}

fn pass_requests(near: net.Conn, far: net.Conn) {
  while near.next() is some(bytes) { far.add(bytes) }
}

fn pass_reports(far: net.Conn, near: net.Conn, rate: Int?) {
  while far.next() is some(bytes) {
    per_second = rate else {
      near.add(bytes)
      continue
    }

    for piece in bytes.chunks(per_second / 10) {
      _ = tasks.sleep(1s * piece.size / per_second)
      near.add(piece)
    }
  }
}
