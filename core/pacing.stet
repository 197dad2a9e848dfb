// Estimates how far we are ahead of a peer, and turns a lead into small waits.
//
// A peer's position is kept as its *origin*: when it would have run tick 0, had it always run at
// full speed. That stays the same from tick to tick, and gets later whenever the peer loses time.
import ./settings { Settings }

// A peer has to look slow in this many sightings in a row before anyone waits for it.
const sightings_kept = 16

// When latency rises, reports come back more slowly than the ones that they echo went out, which
// makes their sender look late. That lasts for up to a round trip, or two if we were frozen and it
// had nothing newer to echo. So the sightings have to span this many.
const round_trips_spanned = 2

// Each wait takes this share of the lead that's left, so the waits taper off and never overshoot.
const spread = 8

// The origins that a peer's latest reports imply.
pub type Sightings {
  pub readonly origins: List<Duration> = [],

  // When the first report of the latest sighting was heard.
  pub readonly latest_at: Duration = 0s,
}

pub fn Sightings.new() -> Sightings { Sightings {} }

// Reports that come close together share a sighting, so that those we keep span long enough.
pub fn Sightings.add(edit self, origin: Duration, now: Duration, round_trip: Duration) {
  claim @follow(old self, origin, now, round_trip)

  is_soon = (now - @latest_at) * (sightings_kept - 1) < round_trip * round_trips_spanned
  if is_soon and edit @origins.last() is some(latest) {
    latest = min(latest, origin)
    return
  }

  if @origins.size >= sightings_kept { _ = @origins.remove(0) }
  @origins.push(origin)
  @latest_at = now
}

// Returns how far a peer with this origin is ahead of the one that was sighted. A report that's
// held up makes its sender look late, so the earliest sighting is the one to believe. It returns
// none until there are enough to choose from.
pub fn Sightings.lead_of(self, origin: Duration) -> Duration? {
  claim (result is none) == (@origins.size < sightings_kept)
  claim if result is some(lead) {
    (every seen in @origins { lead <= seen - origin })
      and any seen in @origins { lead == seen - origin }
  }

  if @origins.size < sightings_kept { return none }
  (try @origins.min()) - origin
}

// Unlike the earliest, this isn't drawn to one side by jitter.
pub fn Sightings.median(self) -> Duration? { @origins.sorted().get(@origins.size / 2) }

// A game that reads the network once a tick can be misjudged by up to half a tick. One that's
// driven by frames falls back a whole tick at a time, and would only hand a shorter lead to someone
// else.
pub fn lead_left_alone(settings: Settings, has_frames: Bool) -> Duration {
  if has_frames { settings.tick_length } else { settings.tick_length / 2 }
}

pub fn wait_for(lead: Duration, settings: Settings, has_frames: Bool) -> Duration {
  claim 0s <= result <= settings.max_wait()
  claim result <= max(lead, 0s)
  claim (result > 0s)
    == (lead - settings.tick_length / (if has_frames { 1 } else { 2 }) >= 8us
      and settings.max_wait() > 0s)

  excess = max(lead - lead_left_alone(settings, has_frames), 0s)
  min(excess / spread, settings.max_wait())
}

// Whether these are what the earlier sightings become with one more report. The oldest goes only
// when there are 16 newer ones, each begun at least 2/15 of a round trip after the one before.
pub spec fn Sightings.follow(
  self,
  before: Sightings,
  origin: Duration,
  now: Duration,
  round_trip: Duration,
) -> Bool {
  count = before.origins.size
  if count > 0 and (now - before.latest_at) * 15 < round_trip * 2 {
    @origins == before.origins.with_item_at(count - 1, min(before.origins[count - 1], origin))
      and @latest_at == before.latest_at
  } else {
    @origins == before.origins[if count >= 16 { 1 } else { 0 }..] + [origin] and @latest_at == now
  }
}
