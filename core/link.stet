// What we know about one other peer. Times are counted from the start of our session.
import ./report { Report }
import ./settings { Tick }

pub type Link {
  // We have its inputs for all ticks before this one.
  pub readonly received: Tick = 0,

  // It has our inputs for all ticks before this one.
  pub readonly acknowledged: Tick = 0,
  pub readonly round_trip: Duration? = none,
  pub readonly newest: Heard? = none,
}

pub data Heard { report: Report, at: Duration }

pub fn Link.new() -> Link { Link {} }

pub fn Link.note_inputs(edit self, end: Tick) { @received = max(@received, end) }

pub fn Link.hear(edit self, report: Report, now: Duration) {
  @acknowledged = max(@acknowledged, report.received)

  // A report that was repeated or overtaken would make the route look slower than it is.
  if @newest is some(heard) and not is_newer(report, heard.report) { return }
  @newest = Heard { report, at: now }

  // On a very short route, drift between the clocks can outweigh the trip.
  if report.echo is some(echo) { @round_trip = max(now - echo, 0s) }
}

// A peer that's catching up may run several ticks at one reading of its clock.
fn is_newer(report: Report, other: Report) -> Bool {
  (report.sent_at, report.tick) > (other.sent_at, other.tick)
}

pub fn Link.echo(self, now: Duration) -> Duration? {
  @newest.map(heard => heard.report.sent_at + (now - heard.at))
}
