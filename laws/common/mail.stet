// What the laws' sessions send each other. Any of these can arrive at any time, or never.
import lockstep { Peer, Relay, Report, Slots }

// A report, and the ticks of its sender's inputs that go with it.
pub data Packet { from: Peer, to: Peer, report: Report, inputs: Slots }

// A report that travels by itself.
pub data Letter { from: Peer, to: Peer, report: Report }

// A leaver's inputs that are passed on, and travel by themselves.
pub data Parcel { from: Peer, to: Peer, relay: Relay }
