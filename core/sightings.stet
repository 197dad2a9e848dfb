// The latest estimates of one moment, such as when a peer's session started. Each report gives one,
// which is late by however long the report was held up.

// A peer has to look slow in this many sightings in a row before anyone waits for it.
const sightings_kept = 16

// When latency rises, reports come back more slowly than the ones that they echo went out, which
// makes their sender look late. That lasts for up to a round trip, or two if we were frozen and it
// had nothing newer to echo. So the sightings have to span this many.
const round_trips_spanned = 2

pub type Sightings {
  // The oldest sighting is first.
  pub readonly times: List<Duration> = [],

  // When the first report of the latest sighting was heard.
  pub readonly latest_at: Duration = 0s,
}

pub fn Sightings.new() -> Sightings { Sightings {} }

// Reports that come close together share a sighting, so that those we keep span long enough.
pub fn Sightings.add(edit self, time: Duration, now: Duration, round_trip: Duration) {
  claim @are_updated_from(old self, time, now, round_trip)

  is_soon = (now - @latest_at) * (sightings_kept - 1) < round_trip * round_trips_spanned
  if is_soon and edit @times.last() is some(latest) {
    latest = min(latest, time)
    return
  }

  if @times.size >= sightings_kept { _ = @times.remove(0) }
  @times.push(time)
  @latest_at = now
}

// A report that's held up makes its sender look late, so the earliest sighting is the one to
// believe. This returns none until there are enough to choose from.
pub fn Sightings.earliest(self) -> Duration? {
  claim (result is none) == (@times.size < sightings_kept)
  claim if result is some(earliest) {
    (every seen in @times { earliest <= seen }) and any seen in @times { earliest == seen }
  }

  if @times.size < sightings_kept { none } else { @times.min() }
}

// Unlike the earliest, this isn't drawn to one side by jitter.
pub fn Sightings.median(self) -> Duration? { @times.sorted().get(@times.size / 2) }

// Whether these are what the earlier sightings become with one more report. The oldest goes only
// when there are 16 newer ones, each begun at least 2/15 of a round trip after the one before.
pub spec fn Sightings.are_updated_from(
  self,
  before: Sightings,
  time: Duration,
  now: Duration,
  round_trip: Duration,
) -> Bool {
  count = before.times.size
  if count > 0 and (now - before.latest_at) * 15 < round_trip * 2 {
    @times == before.times.with_item_at(count - 1, min(before.times[count - 1], time))
      and @latest_at == before.latest_at
  } else {
    @times == before.times[if count >= 16 { 1 } else { 0 }..] + [time] and @latest_at == now
  }
}
