// Runs players against each other on a made-up network, in made-up time.
import lockstep { Action, Advice, Peer, Settings }
import random
import ./player { Input, Packet, Player }

// What the network and the players are like. These may be changed at any point.
pub data Conditions {
  // The least time that a packet takes, and the most that may be added to it.
  latency: Duration = 20ms,
  jitter: Duration = 0s,

  // How much longer packets take on some routes, by their sender and recipient.
  detours: Map<(Peer, Peer), Duration> = Map(),

  // The routes on which every packet is lost.
  cuts: Set<(Peer, Peer)> = Set(),

  // The chances that a packet is lost, and that it's sent twice.
  loss: F64 = 0.0,
  repeats: F64 = 0.0,

  // The chance that a player's input changes on a tick, which makes a guess wrong.
  restlessness: F64 = 0.1,
}

pub data Machine {
  player: Player,
  input: Input = 0,

  // When it will next read the network. Put this off to make it start late, or freeze.
  due_at: Duration = 0s,

  // With none, it wakes at the very moment that a tick is due.
  frames: Frames? = none,

  // How much longer than it should each of its ticks takes.
  drag: Duration = 0s,

  // When it died. Nobody is told.
  died_at: Duration? = none,
}

// A game that's driven by frames reads the network on each one, and then plays any ticks that are
// due.
pub data Frames { length: Duration, tick_due_at: Duration }

// A machine reads the packets that have reached it, and then asks for advice.
pub data Turn { peer: Peer, packets: List<Packet>, advice: Advice }

type Delivery { at: Duration, packet: Packet }

pub type World {
  pub conditions: Conditions,
  pub machines: List<Machine>,
  pub readonly time: Duration = 0s,
  in_flight: List<Delivery> = [],
  rng: random.Rng,
}

const stall_retry = 2ms

// No two machines' clocks agree.
fn clock_of(peer: Peer, time: Duration) -> MonotonicTime {
  MonotonicTime.distant_past() + 1h * peer + time
}

pub fn World.new(
  player_count: Size,
  settings: Settings,
  conditions: Conditions,
  seed: Int = 1,
) -> World {
  machines = List.filled_by(player_count, peer => {
    Machine { player: Player.new(peer, player_count, clock_of(peer, 0s), settings) }
  })

  World { conditions, machines, rng: random.new(seed) }
}

// Has a machine that hasn't started make its session on its first frame, and go by frames from
// then.
pub fn World.drive_by_frames(edit self, peer: Peer, length: Duration, first_at: Duration = 0s) {
  settings = @machines[peer].player.session.settings
  @machines[peer] = Machine {
    player: Player.new(peer, @machines.size, clock_of(peer, first_at), settings),
    due_at: first_at,
    frames: Frames { length, tick_due_at: first_at },
  }
}

// Gives a turn to the first machine that has a tick due.
pub fn World.step(edit self) -> Turn {
  loop {
    peer = @survivors().min_by(other => @machines[other].due_at) else panic("there are no players")
    @time = max(@time, @machines[peer].due_at)
    now = clock_of(peer, @time)
    packets = @take_packets_for(peer)

    edit machine = @machines[peer]
    for packet in packets { machine.player.receive(packet, now) }
    if machine.frames is some(frames) and frames.tick_due_at > @time {
      machine.due_at = @time + frames.length
      continue
    }

    if @rng.chance(@conditions.restlessness) { machine.input +%= 1 }
    advice = machine.player.play(machine.input, now)
    machine.schedule(advice.action, @time)
    for packet in machine.player.packets(now) { @send(packet) }
    return Turn { peer, packets, advice }
  }
}

// A game that's driven by frames makes up for a late tick, but not for a stall.
fn Machine.schedule(edit self, action: Action, time: Duration) {
  pause: Duration? = match action {
    :run(run) => @player.session.settings.tick_length + run.wait + @drag
    :stall => none
  }

  if edit @frames is some(frames) {
    frames.tick_due_at =
      pause.map(length => frames.tick_due_at + length) else (time + frames.length)
    @due_at = if frames.tick_due_at <= time { time } else { time + frames.length }
  } else {
    @due_at = time + (pause else stall_retry)
  }
}

// Stops a machine for good. The packets that it has already sent are still delivered.
pub fn World.kill(edit self, peer: Peer) { @machines[peer].died_at = @time }

// Returns the peers whose machines haven't died.
pub fn World.survivors(self) -> List<Peer> {
  List.filled_by(@machines.size, peer => peer).filter(peer => @machines[peer].died_at is none)
}

fn World.take_packets_for(edit self, peer: Peer) -> List<Packet> {
  time = @time
  arrived = @in_flight.filter(delivery => delivery.has_reached(peer, time))
  @in_flight.retain(delivery => not delivery.has_reached(peer, time))
  arrived.map(delivery => delivery.packet)
}

fn Delivery.has_reached(self, peer: Peer, time: Duration) -> Bool {
  @packet.recipient == peer and @at <= time
}

fn World.send(edit self, packet: Packet) {
  if @machines[packet.recipient].died_at is not none { return }
  route = (packet.sender, packet.recipient)
  if @conditions.cuts.has(route) { return }
  detour = @conditions.detours.get(route) else 0s
  copies = if @rng.chance(@conditions.repeats) { 2 } else { 1 }
  for _ in 0..copies {
    if @rng.chance(@conditions.loss) { continue }
    jitter = 1us * @rng.between(0, @conditions.jitter.micros())
    @in_flight.push(Delivery { at: @time + @conditions.latency + detour + jitter, packet })
  }
}

// Whether those who play on together have the same states, as far as both have everyone's inputs.
pub fn World.is_in_agreement(self) -> Bool {
  survivors = @survivors()
  survivors.all(a => survivors.all(b => not @are_together(a, b) or @have_same_states(a, b)))
}

// Whether neither has given up on the other.
pub fn World.are_together(self, a: Peer, b: Peer) -> Bool {
  @machines[a].player.session.why_gone(b) is none
    and @machines[b].player.session.why_gone(a) is none
}

fn World.have_same_states(self, a: Peer, b: Peer) -> Bool {
  (first, second) = (@machines[a].player, @machines[b].player)
  end = min(certain_ticks(first), certain_ticks(second))
  first.states[..end + 1] == second.states[..end + 1]
}

fn certain_ticks(player: Player) -> Int { min(player.session.confirmed(), player.session.tick) }
