// The clocks by which lifetimes, and the time between runs, are measured.
import unix { Process }

// Unlike `Clock.monotonic`, this counts the time that the machine is asleep. The two have different
// origins, so never compare a reading of one with a reading of the other.
pub fn read_clock() -> MonotonicTime {
  claim last Process.read_clock(:since_boot) returned nanos
    and result == boot() + nanos / 1000 * 1us

  boot() + Process.read_clock(:since_boot) / 1000 * 1us
}

// The time by the calendar, which still means something after a restart. The HTTP clients call
// `Clock.now` too, so a run's claims name this function.
pub fn read_date() -> Moment {
  claim last Clock.now returned now and result == now

  Clock.now()
}

fn boot() -> MonotonicTime { MonotonicTime.distant_past() }
