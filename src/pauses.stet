// How long an archive is left alone between two attempts.
import backoff
import tasks

// The usual pause doubles from the first to the longest.
const first_pause = 500ms
const longest_usual_pause = 8s

// The pause after this many failed attempts, of which the latest asked for this delay.
pub fn before_retry(attempts: Int, delay: Duration) -> Duration {
  max(delay, backoff.delay_after(attempts, first_pause, longest_usual_pause))
}

// Only a delay that an archive asked for makes a pause long. A last try doesn't wait for an archive
// that's in one, so `longest_usual_pause` also decides whom it waits for.
pub fn is_long(pause: Duration) -> Bool { pause > longest_usual_pause }

// Returns false if the task was canceled first.
pub fn wait_out(pause: Duration) -> Bool { tasks.sleep(pause) is :woke }
