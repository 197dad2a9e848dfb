// Chooses the input delay that this peer would like, by weighing it against rollbacks and stalls.
//
// It reviews the ticks that arrived in each period, and works out what every allowed delay would
// have cost for them. Costs are in ticks of delay.
import ./lateness { Arrival }
import ./settings { Settings, Ticks }

// A single freeze can spoil two reviews, and no delay would have helped with it.
const reviews_to_lengthen = 3
const reviews_to_shorten = 5

// A change has to save this much, or noise would flip us between two delays that cost the same.
const least_saving = 0.25

// The miss rate is taken over about this many exposed ticks.
const guesses_remembered = 1000.0

pub type Tuner {
  pub readonly wanted: Ticks,
  period_start: Duration = 0s,

  // How many of this period's ticks needed each delay.
  needs: Map<Size, Int> = Map(),

  // The best delay at each of the latest reviews.
  verdicts: List<Ticks> = [],

  // The ticks that wrong guesses could have made us redo, and those that they did. Until there's
  // evidence, we suppose that one guess in ten is wrong.
  exposed: F64 = 20.0,
  redone: F64 = 2.0,
}

pub fn Tuner.new(wanted: Ticks) -> Tuner { Tuner { wanted } }

pub fn Tuner.note_arrival(edit self, arrival: Arrival) {
  @needs.increment(arrival.needed_delay)
  @exposed += F64(arrival.exposed)
}

pub fn Tuner.note_rollback(edit self, redone: Size) { @redone += F64(redone) }

pub fn Tuner.review_if_due(edit self, now: Duration, settings: Settings) {
  if now - @period_start < settings.review_period or @needs.is_empty() { return }

  if @verdicts.size >= reviews_to_shorten { _ = @verdicts.remove(0) }
  @verdicts.push(@best_delay(settings))

  // Go only as far as all the recent reviews agree.
  if @latest_verdicts(reviews_to_lengthen).min() is some(least) { @wanted = max(@wanted, least) }
  if @latest_verdicts(reviews_to_shorten).max() is some(most) { @wanted = min(@wanted, most) }

  @needs.clear()
  @period_start = now
  @forget_old_guesses()
}

// Returns that many verdicts, or none at all if there haven't been enough reviews.
fn Tuner.latest_verdicts(self, count: Size) -> [Ticks] {
  if @verdicts.size < count { [] } else { @verdicts.last_items(count) }
}

// Only new guesses push out old ones. If time did, a delay that ended all guessing would soon seem
// needless, and we'd go back and forth.
fn Tuner.forget_old_guesses(edit self) {
  if @exposed <= guesses_remembered { return }
  @redone *= guesses_remembered / @exposed
  @exposed = guesses_remembered
}

// Of delays that cost the same, this picks the shortest.
fn Tuner.best_delay(self, settings: Settings) -> Ticks {
  claim result == @wanted or settings.allows(result)

  var best = @wanted, cost_to_beat = @cost(@wanted, settings) - least_saving
  for delay in settings.min_delay..=settings.max_delay {
    cost = @cost(delay, settings)
    if cost < cost_to_beat {
      best = delay
      cost_to_beat = cost
    }
  }

  best
}

// Returns what an average tick of this period would have cost with this delay.
fn Tuner.cost(self, delay: Ticks, settings: Settings) -> F64 {
  miss_rate = @redone / @exposed
  var harm = 0.0, ticks = 0.0
  for needed, count in @needs {
    late = max(needed - delay, 0)
    guessed = min(late, settings.prediction_limit)

    // A deep rollback is a jump that players see, where several shallow ones go unnoticed.
    rollback = settings.rollback_cost * F64(guessed * guessed)
    harm += F64(count) * (miss_rate * rollback + settings.stall_cost * F64(late - guessed))
    ticks += F64(count)
  }

  F64(delay) + harm / ticks
}
