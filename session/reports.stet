// Makes the reports that we send, and takes in those that arrive.
part of lockstep

// Makes the report to send to a peer. Put a fresh one in each packet of inputs, or else the peer
// may hear of a new delay late, and switch after the others. If we've given up on the peer, the
// report is a farewell that tells it so.
pub fn Session.report_for(self, peer: Peer, now: MonotonicTime) -> Report fails Refusal {
  claim fails == not (@has(peer) or @has_given_up_on(peer))
  claim if succeeds { result.is_farewell == not @has(peer) }

  // It names exactly the peers that we've given up on, and those that are missing.
  claim if succeeds {
    every other: Peer {
      result.gone.get(other)?.received == @left_with(other)
        and names(result, other) == @has_given_up_on(other)
        and (result.is_farewell or result.missing.has(other) == @is_missing(other, @age(now)))
    }
  }

  claim if succeeds and @has_given_up_on_nobody() { names_nobody(result) }
  claim if succeeds and @has(peer) {
    result.match_number == @settings.match_number
      and result.tick == @tick
      and result.received == @received_from(peer)
      and result.proposal == @proposal
      and result.wanted_delay == @wanted_delay()
      and result.round_trip == @round_trip(peer)
  }

  sent_at = now - @started
  if @has_given_up_on(peer) { return @farewell_for(peer, sent_at) }
  link = @links.get(peer) else fail :unknown_peer
  due_in = max(@schedule.due_at - sent_at, 0s)
  Report {
    match_number: @settings.match_number,
    tick: @tick,
    due_in,
    is_trailing: @is_trailing(link, due_in),
    has_lost_time: @schedule.has_lost_time(),
    received: link.received,
    round_trip: link.round_trip,
    sent_at,
    echo: link.echo(sent_at),
    mean_start: @mean_start(),
    wanted_delay: @tuner.wanted,
    proposal: @proposal,
    missing: @missing(sent_at),
    gone: @notices_for(peer),
  }
}

// We may have run far past the recipient's inputs, so our real tick would look impossible to it.
fn Session.farewell_for(self, recipient: Peer, sent_at: Duration) -> Report {
  Report {
    match_number: @settings.match_number,
    tick: 0,
    due_in: 0s,
    is_trailing: false,
    received: 0,
    round_trip: none,
    sent_at,
    echo: none,
    mean_start: none,
    wanted_delay: @tuner.wanted,
    proposal: @proposal,
    gone: @notices_for(recipient),
    is_farewell: true,
  }
}

// Takes in a report that a peer made for us. It may have us give up on others, or on its sender.
// To take the inputs that come with a farewell, call `hear_farewell` instead.
pub fn Session.hear(edit self, peer: Peer, report: Report, now: MonotonicTime) fails Refusal {
  spec limits = old @settings
  spec fits = report.match_number == limits.match_number
    and report.received <= old @next_slot
    and report.tick <= report.received + limits.prediction_limit
    and limits.min_delay <= report.wanted_delay <= limits.max_delay
    and limits.min_delay <= report.proposal.delay <= limits.max_delay

  claim fails == not ((old self).has(peer) and fits)
  claim if fails { identical(self, old self) }
  claim if succeeds and names_nobody(report) { @has(peer) and identical(@gone, old @gone) }

  // A report acknowledges inputs only for its sender, and never takes that back.
  claim every other: Peer {
    other == peer or not @has(other) or identical(@links.get(other), (old @links).get(other))
  }

  // A repeated or overtaken report doesn't end a silence.
  spec is_newest = if (old self).newest_from(peer) is some(newest) {
    report.sent_at > newest.sent_at
      or (report.sent_at == newest.sent_at and report.tick > newest.tick)
  } else {
    true
  }

  claim if succeeds and @has(peer) {
    identical(@newest_from(peer), if is_newest { report } else { (old self).newest_from(peer) })
      and @silence(peer, now) == if is_newest { 0s } else { (old self).silence(peer, now) }
  }

  // We give up on its sender alone if that isn't staying with us, and otherwise on those that it
  // has.
  claim if succeeds {
    every other, _ in old @links {
      @has(other) == not (old self).is_told_to_drop(other, peer, report)
    }
  }

  claim if succeeds { @has_stayers_from(peer, report, old self) }
  claim every other: Peer {
    @awaited_from(other) == (old self).awaited_from(other)
      and @noted_for(other) == (old self).noted_for(other)
  }

  claim if succeeds and @has(peer) {
    @acknowledged_by(peer)
      == (old self).acknowledged_by(peer).map(before => max(before, report.received))
  }

  claim if succeeds and @has(peer) {
    @proposal == if report.proposal.beats(old @proposal) { report.proposal } else { old @proposal }
  }

  if not @links.has(peer) { fail :unknown_peer }
  if not @is_possible(report) { fail :impossible_report }
  @follow(peer, report)

  edit link = @links.get(peer) else return
  link.hear(report, now - @started, @settings)
  if report.proposal.beats(@proposal) { @proposal = report.proposal }
}

// Takes in a farewell as `hear` does, and with it the sender's inputs for these ticks. They count
// unless they'd leave a gap. It fails for any other report, and whenever `hear` would, and you
// mustn't use the inputs then.
pub fn Session.hear_farewell(edit self, peer: Peer, report: Report, inputs: Slots) fails Refusal {
  claim fails
    == not ((old self).has(peer) and report.is_farewell and (old self).is_possible(report))
  claim if fails { identical(self, old self) }

  // We give up on its sender alone, and have the inputs that came with it.
  claim @changes_only_link(peer, old self)
  claim every other: Peer {
    other == peer or identical(@gone.get(other), (old @gone).get(other))
  }

  claim if succeeds and (old self).received_from(peer) is some(before) {
    @is_leaving(peer)
      and @left_with(peer) == if inputs.start <= before { max(before, inputs.end) } else { before }
  }

  claim if succeeds { @has_stayers_of_sender(peer, report, old self) }

  // Once we've given up on it, another peer may have settled on the number that we reported.
  if not @links.has(peer) { fail :unknown_peer }
  if not (report.is_farewell and @is_possible(report)) { fail :impossible_report }

  // A farewell with no inputs has an empty run, which may start far beyond those that we have.
  edit link = @links[peer]
  if inputs.start <= link.received { link.note_inputs(inputs.end) }
  @follow(peer, report)
}

// The sender can't have inputs that we haven't given, or have run too far past the ones that it
// has.
fn Session.is_possible(self, report: Report) -> Bool {
  report.match_number == @settings.match_number
    and report.received <= @next_slot
    and report.tick <= report.received + @settings.prediction_limit
    and @settings.allows(report.wanted_delay)
    and @settings.allows(report.proposal.delay)
}
