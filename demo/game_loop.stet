import lockstep { Peer, Report, Session, Tick }

data Packet { report: Report, first_tick: Tick, inputs: List<u8>, arrives_at: MonotonicTime }

// One machine's game. Both lists of inputs are by tick.
data Game {
  other: Peer,
  session: Session,
  due_at: MonotonicTime,
  inbox: Deque<Packet> = Deque(),
  mine: List<u8> = [],
  theirs: List<u8> = [],
  waited: Duration = 0s,
}

// This is the body of a game's loop. It returns the packet to send.
fn Game.take_turn(edit self, input: u8, now: MonotonicTime) -> Packet {
  // Read the network first, and drop any packet that the session refuses.
  while @inbox.first()?.arrives_at is some(time) and time <= now {
    packet = @inbox.pop_front() else break
    @session.hear(@other, packet.report, now) catch _ { continue }
    @session.note_inputs(@other, packet.first_tick + packet.inputs.size) catch _ { continue }
    for offset, theirs in packet.inputs {
      if packet.first_tick + offset == @theirs.size { @theirs.push(theirs) }
    }
  }

  // Ask for advice, and put the player's input in each slot that it gives.
  advice = @session.advance(now)
  for _ in advice.slots.start..advice.slots.end { @mine.push(input) }
  match advice.action {
    :run(run) => {
      // A real game simulates `run.tick` here, and guesses at any input that it lacks.
      @due_at = now + @session.settings.tick_length + run.wait
      @waited += run.wait
    }
    :stall => @due_at = now + 2ms
  }

  // Even after a stall, send a fresh report and all the inputs that the other peer may lack.
  unsent = @session.unacknowledged(@other)
  Packet {
    report: @session.report_for(@other, now),
    first_tick: unsent.start,
    inputs: copy @mine[unsent.start..unsent.end],
    arrives_at: now + 20ms,
  }
}

fn main() {
  start = Clock.monotonic()
  var ann = Game { other: 1, session: Session.new([1], start), due_at: start }
  var bob = Game { other: 0, session: Session.new([0], start), due_at: start + 80ms }

  // This counts through two seconds, where a real game would sleep until its `due_at`.
  for step in 1..=20_000 {
    now = start + 100us * step
    if ann.due_at <= now { bob.inbox.push_back(ann.take_turn(0, now)) }
    if bob.due_at <= now { ann.inbox.push_back(bob.take_turn(0, now)) }
    if step % 4_000 == 0 {
      ticks = "Ann is on tick {ann.session.tick} and Bob on {bob.session.tick}"
      Console.print("{ticks}. She has waited {ann.waited.ms()} ms, and he {bob.waited.ms()} ms.")
    }
  }
}
