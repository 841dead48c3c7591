// The clock by which lifetimes are measured.
import unix { Process }

// Unlike `Clock.monotonic`, this counts the time that the machine is asleep. The two have different
// origins, so never compare a reading of one with a reading of the other.
pub fn read_clock() -> MonotonicTime {
  claim last Process.read_clock(:since_boot) returned nanos
    and result == boot() + nanos / 1000 * 1us

  boot() + Process.read_clock(:since_boot) / 1000 * 1us
}

fn boot() -> MonotonicTime { MonotonicTime.distant_past() }
