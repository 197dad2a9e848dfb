// Keeps the peers of a shared simulation on the same tick, and renegotiates their input delay.
//
// A Session only gives advice. The game owns the clock, the network and the inputs themselves.
// This file has its state, and `advance`, which puts its parts together. The parts are in session/,
// the types that they're built from are in core/, and the proofs about several calls are in laws/.

pub module

must only panic explicitly

part session/inputs        // Slots, and the prediction limit.
part session/pace          // Leads and waits.
part session/delay         // The delay that we want, and proposals.
part session/lateness_cap  // When lateness is a machine's fault.
part session/reports       // Making and hearing reports.
part session/silence       // Missing peers.
part session/drops         // Giving up on a peer, and agreeing on its last input.
part session/sides         // Choosing a side when two others part.
part session/terms         // The definitions that the claims use.

import ./core/departure as departures { Departure }
import ./core/lateness { Meter, Standing }
import ./core/link { Link }
import ./core/pacing
import ./core/proposal as proposals
import ./core/report as reports
import ./core/schedule { Schedule }
import ./core/settings { later_tick }
import ./core/tuner { Tuner }

pub type Parting = reports.Parting

pub type Notice = reports.Notice

pub type Peer = settings.Peer
pub type Tick = settings.Tick
pub type Ticks = settings.Ticks
pub type Slots = settings.Slots
pub type Period = settings.Period
pub type Percent = settings.Percent
pub type Cost = settings.Cost
pub type Settings = settings.Settings
pub type Report = reports.Report
pub type Proposal = proposals.Proposal
pub type Reason = departures.Reason

pub data Advice {
  // Put your current input in each of these ticks and send it, even if you're told to stall.
  // There's usually one.
  slots: Slots,
  action: Action,

  // The drops that have just been settled. Each is told once, and counts for this action already.
  dropped: List<Drop> = [],
}

// A peer that's out of the game. You have all of its inputs before `end`, which is the first tick
// without one. Everyone who plays on with you is told the same.
pub data Drop { peer: Peer, end: Tick }

// Some of a leaver's inputs, which you have and another peer lacks.
pub data Relay { leaver: Peer, slots: Slots }

// - `run`: run this tick now.
// - `stall`: the next tick is beyond the prediction limit, so ask again when more has arrived.
pub type Action = run(Run) | stall

pub data Run {
  tick: Tick,

  // Add this to the usual time until the next tick. It's 0 unless you're ahead of someone.
  wait: Duration,
}

// - `unknown_peer`: the peer isn't in the session, or we've given up on it.
// - `impossible_report`: no peer of this session could have sent it. It may be damaged, from
//   another match, or from a peer with other settings.
pub type Refusal = unknown_peer | impossible_report

Refusal is Shown {
  fn text(self) -> Text {
    match self {
      :unknown_peer => "that peer isn't in the session"
      :impossible_report => "that report doesn't fit this session or its settings"
    }
  }
}

// One peer's view of a shared simulation.
pub type Session {
  pub readonly settings: Settings,

  // The next tick to run.
  pub readonly tick: Tick,

  // The first tick that has no input of ours yet.
  pub readonly next_slot: Tick,

  // The delay that the latest advice used.
  pub readonly delay: Ticks,

  // The newest change of delay, which is still to come if its `from_tick` is.
  pub readonly proposal: Proposal,

  // All other times are counted from this one.
  started: MonotonicTime,
  schedule: Schedule = Schedule.new(),

  // The peers that are still with us, and those that no longer are.
  links: Map<Peer, Link>,
  gone: Map<Peer, Departure> = Map(),
  meter: Meter = Meter.new(),
  tuner: Tuner,
}
  // No tick has run without an input of ours.
  claim @tick <= @next_slot <= @tick + @settings.max_delay + 1
  claim every _, link in @links { link.acknowledged <= @next_slot }

  // No tick has run beyond the prediction limit.
  claim every _, link in @links { @tick <= link.received + @settings.prediction_limit }
  claim every _, leaver in @gone {
    leaver.is_settled or @tick <= leaver.received + @settings.prediction_limit
  }

  // Giving up is final.
  claim every peer, _ in @gone { not @links.has(peer) }
  claim every pub method {
    every peer: Peer { (old self).has(peer) or not @has(peer) }
  }

  // Only a report changes what we've heard from a peer, or ends its silence.
  claim every pub method except [hear] {
    every peer, link in @links {
      (old @links).get(peer) is some(before)
        and identical(link.newest, before.newest)
        and identical(link.origins, before.origins)
    }
  }

  // A leaver's inputs grow only as they're passed on.
  claim every pub method except [note_passed] {
    every peer, leaver in old @gone { @left_with(peer) == leaver.received }
  }

  // Only a report says who's staying with a leaver.
  claim every pub method except [hear, hear_farewell, remove_peer] { @has_same_stayers(old self) }

  // Only the game removes a peer by hand.
  claim every pub method except [remove_peer] {
    every peer: Peer {
      (@why_gone(peer) == :removed) == ((old self).why_gone(peer) == :removed)
    }
  }

  // Only quitting leaves a peer owed any inputs. They then stay the same, unless it's removed.
  claim every _, leaver in @gone {
    if leaver.owed is some(owed) { leaver.reason == :our_choice and owed.end <= @next_slot }
  }

  claim every pub method except [quit, remove_peer] { @owes_the_same(old self) }

  // Whatever the others say, the delay stays within our limits.
  claim @settings.min_delay <= @delay <= @settings.max_delay
  claim @settings.allows(@proposal.delay) and @settings.allows(@tuner.wanted)
  claim every _, link in @links {
    if link.wanted_delay() is some(delay) { @settings.allows(delay) }
  }

  claim every pub method except [advance] { @delay == old @delay }
  claim every pub method except [advance] { @schedule.has_frames == old @schedule.has_frames }

// Starts at tick 0. `others` has every peer but this one.
pub fn Session.new(
  others: [Peer],
  now: MonotonicTime,
  settings: Settings = Settings {},
) -> Session {
  claim result.tick == 0 and result.next_slot == 0 and result.settings == settings
  claim result.delay == settings.first_delay and result.gone.is_empty()
  claim not result.schedule.has_frames
  claim every _, link in result.links { link.gone.is_empty() and link.newest is none }
  claim result.proposal == Proposal { from_tick: 0, delay: settings.first_delay }
  claim every peer: Peer {
    if others.has(peer) {
      result.received_from(peer) == 0
        and result.acknowledged_by(peer) == 0
        and result.reported_tick(peer) == 0
    } else {
      not result.has(peer)
    }
  }

  links = Map.of(others, peer => (peer, Link.new()))
  Session {
    settings,
    tick: 0,
    next_slot: 0,
    delay: settings.first_delay,
    proposal: Proposal { from_tick: 0, delay: settings.first_delay },
    started: now,
    links,
    tuner: Tuner.new(settings.first_delay),
  }
}

// Says what to do when a tick is due. If the advice is to run it, the session counts it as run.
pub fn Session.advance(edit self, now: MonotonicTime) -> Advice {
  claim terminates
  claim never panics except [later_tick, Meter.next_arrival]
  claim every peer, link in @links { identical((old @links).get(peer), link) }
  claim if @settings.silence_limit is none {
    identical(@links, old @links)
      and if (old self).has_given_up_on_nobody() { @has_given_up_on_nobody() }
  }

  // We give up on exactly the peers that nobody hears, and no input is forgotten.
  claim every peer, _ in old @links { @has(peer) == not (old self).is_lost(peer, now - @started) }
  claim every peer: Peer { @noted_for(peer) == (old self).noted_for(peer) }
  claim every peer: Peer {
    @awaited_from(peer) is none or @awaited_from(peer) == (old self).awaited_from(peer)
  }

  // A drop is settled exactly when it's agreed, and that's when the game is told.
  claim every peer, leaver in @gone {
    leaver.is_settled
      == ((old self).awaited_from(peer) is none or @is_agreed(peer, leaver.received))
  }

  claim every drop: Drop {
    result.dropped.has(drop)
      == ((old self).awaited_from(drop.peer) == drop.end and @awaited_from(drop.peer) is none)
  }

  // The slots carry on from the last ones, and reach at least to the tick that's due.
  claim result.slots.start == old @next_slot and result.slots.end == @next_slot
  claim @next_slot > old @tick

  // A tick is run exactly when it's within the prediction limit of every peer's inputs.
  claim (result.action is :run(_)) == every peer: Peer {
    if @awaited_from(peer) is some(end) { old @tick < end + @settings.prediction_limit }
  }

  claim if result.action is :run(run) {
    run.tick == old @tick and @tick == run.tick + 1
  } else {
    @tick == old @tick
  }

  // A wait is small, and a peer that's behind all the others gets none.
  claim if result.action is :run(run) {
    0s <= run.wait <= @settings.max_wait() and if @is_behind_all(run.tick, now) { run.wait == 0s }
  }

  // One that's ahead of anyone does get a wait, unless on lopsided routes that would stall a peer.
  claim if result.action is :run(run) and @is_ahead_of_any(run.tick, now) {
    run.wait > 0s or @settings.max_wait() == 0s or @must_keep_going()
  }

  // We're taken to be driven by frames only if we ask for a tick sooner than we were told to.
  claim if now - @started >= old @schedule.due_at {
    @schedule.has_frames == old @schedule.has_frames
  }

  // Two peers have no routes to compare, so for them only the lead counts.
  claim if @links.size < 2 {
    not @must_keep_going() and every _, link in @links { link.skew(@mean_start()) == 0s }
  }

  // The delay changes only as proposed, and on the tick that was named.
  claim @delay
    == if old @tick >= old @proposal.from_tick { old @proposal.delay } else { old @delay }
  claim @next_slot == max(old @next_slot, old @tick + @delay + 1)

  // A new proposal names a tick that nobody can reach on the inputs that we've given so far.
  claim @proposal == old @proposal or @proposal.from_tick > @next_slot + @settings.prediction_limit

  // It's made only once everyone has switched to the last one, and gives notice for two hops.
  claim if @proposal != old @proposal {
    old @tick >= old @proposal.from_tick
      and (every _, link in @links { link.reported_tick() > old @proposal.from_tick })
      and @proposal.from_tick == @next_slot + 3 * @settings.prediction_limit + 2 * @delay + 3
  }

  // It's for the longest delay that anyone wants.
  claim if @proposal != old @proposal {
    proposed = @proposal.delay
    proposed >= @wanted_delay()
      and (every _, link in @links { proposed >= (link.newest?.report.wanted_delay else 0) })
      and (proposed == @wanted_delay()
        or any _, link in @links { link.newest?.report.wanted_delay == proposed })
  }

  time = now - @started
  @give_up_on_silent(time)
  spec before_settling = self
  dropped = @settle_drops()
  prove every peer: Peer { @noted_for(peer) == (old self).noted_for(peer) }
  prove every peer: Peer {
    before_settling.awaited_from(peer) == (old self).awaited_from(peer)
  }

  @schedule.note_turn(time, @longest_round_trip(), @settings)
  if @tick >= @proposal.from_tick { @delay = @proposal.delay }

  // The slots come first, even in a stall, or peers that can't guess would wait for each other.
  slots = @fill_slots(time)
  prove slots.start == old @next_slot
  @measure(time)
  @propose_if_needed()

  // This step saves the prover a long search.
  prove @proposal == old @proposal or @proposal.from_tick > @next_slot + @settings.prediction_limit

  if @least_received() is some(received) and @is_stalled_by(received) {
    @schedule.note_stall()
    return Advice { slots, action: :stall, dropped }
  }

  run = Run { tick: @tick, wait: @wait_after_next(now) }
  @schedule.note_run(time, run.wait, @settings)
  @tick = later_tick(@tick, 1)
  Advice { slots, action: :run(run), dropped }
}
