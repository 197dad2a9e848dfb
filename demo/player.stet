// One player of a tiny rollback game, which is the part of the demo to copy. Its state is just a
// number that depends on every input so far, so any disagreement shows.
import lockstep { Advice, Drop, Peer, Report, Session, Settings, Slots, Tick }

pub type Input = u8

pub data Packet {
  sender: Peer,
  recipient: Peer,
  report: Report,
  first_tick: Tick,
  inputs: List<Input>,
  passed: List<Passed>,
}

// Some of a leaver's inputs, which the sender is passing on.
pub data Passed { leaver: Peer, first_tick: Tick, inputs: List<Input> }

// Players are numbered from 0. This keeps all history. A real game would discard a tick's once it
// has run, `session.keep_from()` is past it, and every peer has acknowledged it.
pub data Player {
  me: Peer,

  // The other players that are still in the game, and those that were dropped from it.
  others: List<Peer>,
  dropped: List<Drop> = [],
  session: Session,

  // Each player's inputs that we know of, by tick.
  inputs: List<List<Input>>,

  // The state before each tick, up to the next one to run.
  states: List<u64> = [0],
  ticks_redone: Int = 0,
}

pub fn Player.new(me: Peer, player_count: Size, now: MonotonicTime, settings: Settings) -> Player {
  others = List.filled_by(player_count, peer => peer).filter(peer => peer != me)
  Player {
    me,
    others,
    session: Session.new(others, now, settings),
    inputs: List.filled(player_count, List<Input>()),
  }
}

// Call this when a tick is due, after receiving whatever has arrived.
pub fn Player.play(edit self, input: Input, now: MonotonicTime) -> Advice {
  advice = @session.advance(now)

  // A leaver's last input stands for good. That's what we've been guessing, so nothing is redone.
  for drop in advice.dropped {
    @others.retain(other => other != drop.peer)
    @dropped.push(drop)
  }

  for _ in advice.slots.start..advice.slots.end { @inputs[@me].push(input) }
  if advice.action is :run(run) {
    @simulate(run.tick)
    if run.tick < @session.confirmed() { @session.note_guess(@would_misguess(run.tick)) }
  }

  advice
}

// Whether we'd have guessed wrongly at anyone's input for this tick, had it been late.
fn Player.would_misguess(self, tick: Tick) -> Bool {
  @others.any(peer => @inputs[peer][tick] != guess(@inputs[peer][..tick], tick))
}

// Send these after every `play`, even one that stalled. A player that was dropped may only be
// frozen, so it goes on getting farewells. After `session.quit()`, those carry our last inputs. A
// real game would stop sending them after a while.
pub fn Player.packets(self, now: MonotonicTime) -> List<Packet> {
  (@others + @dropped.map(drop => drop.peer)).map(recipient => @packet_for(recipient, now))
}

pub fn Player.packet_for(self, recipient: Peer, now: MonotonicTime) -> Packet {
  missing = @session.unacknowledged(recipient)
  passed = @session.to_pass_on(recipient).map(relay => Passed {
    leaver: relay.leaver,
    first_tick: relay.slots.start,
    inputs: copy @inputs[relay.leaver][relay.slots.start..relay.slots.end],
  })

  Packet {
    sender: @me,
    recipient,
    report: @session.report_for(recipient, now),
    first_tick: missing.start,
    inputs: copy @inputs[@me][missing.start..missing.end],
    passed,
  }
}

pub fn Player.receive(edit self, packet: Packet, now: MonotonicTime) {
  // No packet makes the game fail.
  claim succeeds

  // One from another match changes nothing.
  claim if packet.report.match_number != old @session.settings.match_number {
    identical(self, old self)
  }

  if packet.report.is_farewell { return @receive_farewell(packet) }

  // It may be from a player that we've given up on, or be left over from the last match.
  @session.hear(packet.sender, packet.report, now) catch _ { return }

  // We use only the inputs that the session takes, or we could have more than are agreed on.
  end = @end_with(packet.sender, packet.first_tick, packet.inputs)
  @session.note_inputs(packet.sender, end) catch _ { return }
  @learn_inputs(packet.sender, packet.first_tick, packet.inputs)

  for passed in packet.passed {
    if not @others.has(passed.leaver) { continue }
    leaver_end = @end_with(passed.leaver, passed.first_tick, passed.inputs)
    @session.note_passed(packet.sender, passed.leaver, leaver_end) catch _ { continue }
    @learn_inputs(passed.leaver, passed.first_tick, passed.inputs)
  }
}

// If its sender has quit, it brings the last inputs that it gave.
fn Player.receive_farewell(edit self, packet: Packet) {
  slots = Slots { start: packet.first_tick, end: packet.first_tick + packet.inputs.size }
  @session.hear_farewell(packet.sender, packet.report, slots) catch _ { return }
  @learn_inputs(packet.sender, packet.first_tick, packet.inputs)
}

// Returns how many of a peer's inputs we'd have, with no gaps, if we learned these.
fn Player.end_with(self, peer: Peer, first_tick: Tick, inputs: [Input]) -> Tick {
  known = @inputs[peer].size
  if first_tick > known { known } else { max(known, first_tick + inputs.size) }
}

// Removes a peer by hand, for a game that has its own way to agree. Those who stay have to stop
// receiving the peer's packets, and then agree on the longest run of its inputs that any of them
// has.
pub fn Player.remove_peer(edit self, peer: Peer, agreed_inputs: [Input]) {
  // Otherwise we'd play on with inputs that the others don't have, and see a different game.
  require agreed_inputs.size >= @inputs[peer].size

  claim @inputs[peer].size <= agreed_inputs.size

  @session.remove_peer(peer)
  @learn_inputs(peer, 0, agreed_inputs)
  @others.retain(other => other != peer)
}

fn Player.learn_inputs(edit self, peer: Peer, first_tick: Tick, inputs: [Input]) {
  edit known = @inputs[peer]
  var first_wrong = @session.tick
  for offset, input in inputs {
    tick = first_tick + offset
    if tick != known.size { continue }
    if input != guess(known, tick) { first_wrong = min(first_wrong, tick) }
    known.push(input)
  }

  if first_wrong < @session.tick { @roll_back(first_wrong) }
}

fn Player.roll_back(edit self, first_wrong: Tick) {
  @states.truncate(first_wrong + 1)
  for tick in first_wrong..@session.tick { @simulate(tick) }

  redone = @session.tick - first_wrong
  @session.note_rollback(redone)
  @ticks_redone += redone
}

fn Player.simulate(edit self, tick: Tick) {
  var state = @states[tick]
  for known in @inputs { state = state *% 1_000_003 +% u64(guess(known, tick)) }
  @states.push(state)
}

// Where an input is missing, we guess that the player is still doing the same thing.
fn guess(known: [Input], tick: Tick) -> Input { known.get(tick) else known.last() else 0 }
