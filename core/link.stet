// What we know about one other peer. Times are counted from the start of our session.
import ./proposal { Proposal }
import ./report { Notice, Report }
import ./settings { Peer, Settings, Tick, Ticks }
import ./sightings { Sightings }

pub type Link {
  // We have its inputs for all ticks before this one.
  pub readonly received: Tick = 0,

  // It has our inputs for all ticks before this one.
  pub readonly acknowledged: Tick = 0,
  pub readonly round_trip: Duration? = none,
  pub readonly newest: Heard? = none,

  // A peer's position is kept as its *origin*: when it would have run tick 0, had it always run at
  // full speed. That stays the same from tick to tick, and gets later whenever the peer loses time.
  pub readonly origins: Sightings = Sightings.new(),

  // When its session started, if its reports take half a round trip to reach us. That's the median
  // of `starts`. Unlike its origin, this goes by its clock alone, so waits don't move it.
  pub readonly start: Duration? = none,
  starts: Sightings = Sightings.new(),

  // The fullest account that it has given of the peers that are no longer with it.
  pub readonly gone: Map<Peer, Notice> = Map(),
}

pub data Heard { report: Report, at: Duration }

pub fn Link.new() -> Link { Link {} }

pub fn Link.note_inputs(edit self, end: Tick) { @received = max(@received, end) }

pub fn Link.hear(edit self, report: Report, now: Duration, settings: Settings) {
  // The newest report always counts, and is taken to have traveled for at least half a round trip.
  claim if old @newest is none
      or (old @newest is some(heard) and report.sent_at > heard.report.sent_at) {
    identical(@newest?.report, report)
      and if report.echo is some(echo) {
        @origins.times.last() is some(origin)
          and origin <= now - (now - echo) / 2 + report.due_in - settings.tick_length * report.tick
      }
  }

  // A report counts if it was sent after the newest so far, or at the same time from a later tick.
  spec counts = if old @newest is some(heard) {
    report.sent_at > heard.report.sent_at
      or (report.sent_at == heard.report.sent_at and report.tick > heard.report.tick)
  } else {
    true
  }

  claim identical(@newest, if counts { Heard { report, at: now } } else { old @newest })
  claim identical(@gone, report.gone) or identical(@gone, old @gone)

  // It's taken to have traveled for half of the longer round trip, ours or its sender's.
  claim if counts and report.echo is some(echo) {
    trip = max(now - echo, 0s)
    sent = now - max(trip, report.round_trip else 0s) / 2
    origin = sent + report.due_in - settings.tick_length * report.tick
    @round_trip == trip and @origins.are_updated_from(old @origins, origin, now, trip)
  } else {
    @round_trip == old @round_trip and identical(@origins, old @origins)
  }

  @acknowledged = max(@acknowledged, report.received)
  if not report.gone.is_empty() and covers(report.gone, @gone) { @gone = report.gone }

  // A report that was repeated or overtaken would make the route look slower than it is.
  if @newest is some(heard) and not is_newer(report, heard.report) { return }
  @newest = Heard { report, at: now }

  // Without a round trip, we can't tell a slow peer from a distant one.
  echo = report.echo else return

  // On a very short route, drift between the clocks can outweigh the trip.
  round_trip = max(now - echo, 0s)
  @round_trip = round_trip
  @starts.add(now - round_trip / 2 - report.sent_at, now, round_trip)
  @start = @starts.median()

  // Too short a trip would make the peer look slow, so we go by the longer of the two measurements.
  transit = max(round_trip, report.round_trip else round_trip) / 2
  @origins.add(settings.origin(report.tick, now - transit + report.due_in), now, round_trip)
}

// A peer that's catching up may run several ticks at one reading of its clock.
fn is_newer(report: Report, other: Report) -> Bool {
  (report.sent_at, report.tick) > (other.sent_at, other.tick)
}

// A peer's notices only grow, so they show their order even if its clock and its tick stand still.
fn covers(notices: Map<Peer, Notice>, others: Map<Peer, Notice>) -> Bool {
  others.all(
    (peer, other) => notices.get(peer) is some(notice) and notice.received >= other.received
  )
}

// Returns how many of a leaver's inputs the peer has, if it has given up on that leaver. A game
// that removed it by hand may have gone on to use any number of them.
pub fn Link.holds_of(self, leaver: Peer) -> Tick? {
  notice = try @gone.get(leaver)
  if notice.parting == :removed { none } else { notice.received }
}

// Returns when the peer's silence began.
pub fn Link.heard_at(self) -> Duration { @newest?.at else 0s }

pub fn Link.is_missing(self, now: Duration, settings: Settings) -> Bool {
  settings.silence_limit is some(limit) and now - @heard_at() >= limit
}

pub fn Link.reports_missing(self, peer: Peer) -> Bool {
  @newest is some(heard) and heard.report.missing.has(peer)
}

pub fn Link.echo(self, now: Duration) -> Duration? {
  @newest.map(heard => heard.report.sent_at + (now - heard.at))
}

// Whether the peer has told us that it has run this tick.
pub fn Link.has_run(self, tick: Tick) -> Bool {
  @newest is some(heard) and heard.report.tick > tick
}

// Returns how much longer than half a round trip the peer's reports take to reach us, as far as the
// other routes show, or 0 if they show nothing.
//
// No route can be timed in one direction. But we and the peer each reckon the mean of the same
// starts, and on even routes we'd name the same moment. The skew is how much later its moment is.
// Round any ring of peers, the skews add up to all the error that comes of halving the round trips.
pub fn Link.skew(self, our_mean_start: Duration?) -> Duration {
  start = @start else return 0s
  ours = our_mean_start else return 0s
  theirs = @newest?.report.mean_start else return 0s
  start + theirs - ours
}

// Returns how long the peer's packets take to reach us.
pub fn Link.transit(self, mean_start: Duration?, settings: Settings) -> Duration? {
  extra = if @is_lopsided(mean_start, settings) { max(@skew(mean_start), 0s) } else { 0s }
  (try @round_trip) / 2 + extra
}

// A game that reads the network once a tick makes even routes look a little lopsided.
pub fn Link.is_lopsided(self, mean_start: Duration?, settings: Settings) -> Bool {
  @skew(mean_start).abs() > settings.tick_length / 2
}

// Whether the peer has told us that it can't run its next tick without more of our inputs.
pub fn Link.is_short_of_inputs(self, settings: Settings) -> Bool {
  report = @newest?.report else return false
  report.tick >= report.received + settings.prediction_limit
}

// Returns how much sooner than the peer we'd run `tick`, if we ran it now.
pub fn Link.lead(
  self,
  tick: Tick,
  now: Duration,
  mean_start: Duration?,
  settings: Settings,
) -> Duration? {
  // Without the skew, each peer of a ring could seem ahead of the next, and all would wait forever.
  // It's never a reason to wait longer, since it may come of somebody else's route.
  estimate = (try @origins.earliest()) - settings.origin(tick, now) - max(@skew(mean_start), 0s)

  // What the peer has told us outranks any estimate.
  if @has_run(tick) { min(estimate, 0s) } else { estimate }
}

// Whether the peer has told us that it's using this proposal's delay.
pub fn Link.has_switched(self, latest: Proposal) -> Bool {
  @newest?.report.proposal == latest and @has_run(latest.from_tick)
}

pub fn Link.wanted_delay(self) -> Ticks? { @newest?.report.wanted_delay }

// Whether the peer has said that it has run `tick`, or would run it within half a tick from now at
// the pace of any one of its sightings.
pub spec fn Link.is_seen_ahead(self, tick: Tick, now: Duration, settings: Settings) -> Bool {
  (@newest is some(heard) and heard.report.tick > tick) or any origin in @origins.times {
    origin - (now - settings.tick_length * tick) <= settings.tick_length / 2
  }
}

// Whether the peer hasn't said that it has run `tick`, and all 16 sightings have it do so more than
// `margin` from now, even allowing for a route that's slower toward us.
pub spec fn Link.is_seen_behind(
  self,
  tick: Tick,
  now: Duration,
  mean_start: Duration?,
  margin: Duration,
  settings: Settings,
) -> Bool {
  @reported_tick() <= tick and @origins.times.size >= 16 and every origin in @origins.times {
    lead = origin - (now - settings.tick_length * tick) - max(@skew(mean_start), 0s)
    lead - margin >= 8us
  }
}

pub spec fn Link.reported_tick(self) -> Tick { @newest?.report.tick else 0 }
