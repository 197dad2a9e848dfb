// Chooses the input delay that this peer would like, by weighing it against rollbacks and stalls.
//
// It reviews the ticks that arrived in each period, and works out what every allowed delay would
// have cost for them. Costs are in ticks of delay.
import ./lateness { Arrival }
import ./settings { Settings, Ticks }

// A single freeze can spoil two reviews, and no delay would have helped with it.
const reviews_to_lengthen = 3
const reviews_to_shorten = 5

// A change has to save this much, or noise would flip us between two delays that cost the same.
const least_saving = 0.25

// The miss rate is taken over about this many exposed ticks.
const guesses_remembered = 1000.0

// Frames slip past ticks, which takes 17 s at 59.94 a second, and what's needed goes up and down by
// as many as two ticks as they do. So a game that's driven by them allows for such a peak, as if it
// came on one tick in ten, for this many reviews.
const peaks_remembered = 40
const peak_height = 2

pub type Tuner {
  pub readonly wanted: Ticks,
  period_start: Duration = 0s,

  // How many of this period's ticks needed each delay.
  needs: Map<Size, F64> = Map(),

  // The best delay at each of the latest reviews.
  verdicts: List<Ticks> = [],

  // The most delay that any tick needed, at each of the latest reviews.
  peaks: List<Size> = [],

  // The ticks that wrong guesses could have made us redo, and those that they did. Until there's
  // evidence, we suppose that one guess in ten is wrong.
  exposed: F64 = 20.0,
  redone: F64 = 2.0,
}

pub fn Tuner.new(wanted: Ticks) -> Tuner { Tuner { wanted } }

pub fn Tuner.note_arrival(edit self, arrival: Arrival) {
  @needs.get_or_insert(arrival.needed_delay, 0.0) += 1.0
  @exposed += F64(arrival.exposed)
}

pub fn Tuner.note_rollback(edit self, redone: Size) { @redone += F64(redone) }

// A guess that wasn't needed counts as if one tick had been run on it.
pub fn Tuner.note_guess(edit self, was_wrong: Bool) {
  @exposed += 1.0
  if was_wrong { @redone += 1.0 }
}

pub fn Tuner.review_if_due(edit self, now: Duration, settings: Settings, has_frames: Bool) {
  if now - @period_start < settings.review_period or @needs.is_empty() { return }
  if has_frames { @allow_for_peaks() }

  if @verdicts.size >= reviews_to_shorten { _ = @verdicts.remove(0) }
  @verdicts.push(@best_delay(settings))

  // Go only as far as all the recent reviews agree.
  if @latest_verdicts(reviews_to_lengthen).min() is some(least) { @wanted = max(@wanted, least) }
  if @latest_verdicts(reviews_to_shorten).max() is some(most) { @wanted = min(@wanted, most) }

  @needs.clear()
  @period_start = now
  @forget_old_guesses()
}

// A higher peak than frames explain came of a network that has since got better.
fn Tuner.allow_for_peaks(edit self) {
  needed = @needs.keys()
  least = needed.min() else return
  if @peaks.size >= peaks_remembered { _ = @peaks.remove(0) }
  @peaks.push(needed.max() else least)

  peak = @peaks.filter(most => most <= least + peak_height).max() else return
  ticks = @needs.values().sum()
  @needs.get_or_insert(peak, 0.0) += ticks / 10.0
}

// Returns that many verdicts, or none at all if there haven't been enough reviews.
fn Tuner.latest_verdicts(self, count: Size) -> [Ticks] {
  if @verdicts.size < count { [] } else { @verdicts.last_items(count) }
}

// Only new guesses push out old ones. If time did, a delay that ended all guessing would soon seem
// needless, and we'd go back and forth.
fn Tuner.forget_old_guesses(edit self) {
  if @exposed <= guesses_remembered { return }
  @redone *= guesses_remembered / @exposed
  @exposed = guesses_remembered
}

// Of delays that cost the same, this picks the shortest.
fn Tuner.best_delay(self, settings: Settings) -> Ticks {
  claim result == @wanted or settings.allows(result)

  // A delay that's longer than any tick needed saves nothing more.
  longest = (@needs.keys().max() else 0).clamp(settings.min_delay, settings.max_delay)
  var best = @wanted
  for delay in settings.min_delay..=longest {
    if @saving(best, delay, settings) > if best == @wanted { least_saving } else { 0.0 } {
      best = delay
    }
  }

  best
}

// Returns how much less an average tick of this period would have cost with delay `to` than with
// `from`. The costs are applied last, so a huge one can't swamp the other where it makes no
// difference, and an overflow still has the right sign.
fn Tuner.saving(self, from: Ticks, to: Ticks, settings: Settings) -> F64 {
  var rollbacks = 0.0, stalls = 0.0, ticks = 0.0
  for needed, count in @needs {
    (before, after) = (harm(needed, from, settings), harm(needed, to, settings))
    rollbacks += count * (before.rollback - after.rollback)
    stalls += count * (before.stall - after.stall)
    ticks += count
  }

  miss_rate = @redone / @exposed
  settings.rollback_cost * (miss_rate * rollbacks / ticks)
    + settings.stall_cost * (stalls / ticks)
    - F64(to - from)
}

// What a late tick does, in the units of `rollback_cost` and `stall_cost`.
data Harm { rollback: F64, stall: F64 }

fn harm(needed: Size, delay: Ticks, settings: Settings) -> Harm {
  late = max(needed - delay, 0)
  guessed = min(late, settings.prediction_limit)

  // A deep rollback is a jump that players see, where several shallow ones go unnoticed.
  Harm { rollback: F64(guessed * guessed), stall: F64(late - guessed) }
}
