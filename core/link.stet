// What we know about one other peer.
import ./settings { Tick }

pub type Link {
  // We have its inputs for all ticks before this one.
  pub readonly received: Tick = 0,
}

pub fn Link.new() -> Link { Link {} }

pub fn Link.note_inputs(edit self, end: Tick) { @received = max(@received, end) }
