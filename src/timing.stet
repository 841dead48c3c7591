// The clock by which lifetimes are measured.

// Claims name this, to tell its readings from those that the HTTP client takes.
pub fn read_clock() -> MonotonicTime {
  claim last Clock.monotonic returned now and result == now

  Clock.monotonic()
}
