// Waits for a table that's away or busy.
import backoff
import tasks
import ./link

// A run of failed attempts.
pub type Outage { began: MonotonicTime, attempts: Int, last_error: link.Error }

// Passes the error on if it's time to give up.
pub fn wait_to_retry(edit outage: Outage?, error: link.Error, patience: Duration) fails link.Error {
  began = outage?.began else Clock.monotonic()
  if Clock.monotonic() - began >= patience { fail error }
  if outage?.last_error != error { Log.line("{error}; trying again") }

  attempts = (outage?.attempts else 0) + 1
  outage = Outage { began, attempts, last_error: error }
  if tasks.sleep(backoff.delay_after(attempts, 50ms, 1s)) is not :woke { fail error }
}
