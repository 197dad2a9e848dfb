// When two peers part, everyone else has to side with one of them.
//
// A report has a notice of each leaver that its sender has parted from. The notice's `Parting`
// answers two questions:
//
// 1. Which side is the recipient on? It's on the leaver's if it was one of the leaver's *stayers*,
//    and otherwise on the sender's. The recipient gives up on the other one of the two.
// 2. Which side gave up first? That only decides the recipient's reason, which is `:others_choice`
//    if its own side did, and `:gave_up_on_us` if the other did.
//
// The special case is a peer that was removed by hand, which has nobody choose a side.
//
// `parting_for` writes the answers and `choice_for` reads them. The recipient keeps the stayers of
// whomever it gives up on, so that those who hear the news from it choose in the same way.
part of lockstep

// What a report's recipient does about one leaver, and the reason that it then gives.
type Choice = leave_sender(Reason) | leave_leaver(Reason) | leave_nobody

table parting_for(is_recipient_with_leaver: Bool, senders_reason: Reason) -> Parting {
  false | :fell_silent or :our_choice or :others_choice => :given_up
  false | :gave_up_on_us                                => :dropped_both
  true  | :fell_silent or :our_choice or :others_choice => :given_up_with_recipient
  true  | :gave_up_on_us                                => :dropped_sender
  _     | :removed                                      => :removed
}

table choice_for(parting: Parting) -> Choice {
  :given_up                => :leave_leaver(:others_choice)
  :dropped_both            => :leave_leaver(:gave_up_on_us)
  :given_up_with_recipient => :leave_sender(:gave_up_on_us)
  :dropped_sender          => :leave_sender(:others_choice)
  :removed                 => :leave_nobody
}

fn Session.notices_for(self, recipient: Peer) -> Map<Peer, Notice> {
  claim every peer: Peer {
    result.get(peer) == @gone.get(peer).map(leaver => notice_of(leaver, recipient))
  }

  var notices = Map<Peer, Notice>()
  for peer, leaver in @gone { notices[peer] = notice_of(leaver, recipient) }
  notices
}

fn notice_of(leaver: Departure, recipient: Peer) -> Notice {
  Notice {
    parting: parting_for(leaver.stayers.has(recipient), leaver.reason),
    received: leaver.received,

    // Once it's settled, everyone who's with us has cut it off, so nobody has a side left to
    // choose.
    stayers: if leaver.is_settled { Set() } else { leaver.stayers },
  }
}

// Gives up on a report's sender if it isn't staying with us, and otherwise on those that it has.
// Giving up is final, so even a report that was overtaken counts.
fn Session.follow(edit self, sender: Peer, report: Report) {
  claim @only_gives_up(old self) and @owes_the_same(old self)
  claim every peer, _ in old @links {
    @has(peer) == not (old self).is_told_to_drop(peer, sender, report)
  }

  claim if names_nobody(report) { identical(self, old self) }
  claim @has_stayers_from(sender, report, old self)

  // We take nothing else from a sender that we leave. Its word must not turn us against the one who
  // dropped it, whose own may be slow to come.
  if @reason_to_leave_sender(report) is some(reason) {
    return @part_with(sender, reason, @stayers_with_sender(report))
  }

  for peer, notice in report.gone {
    invariant @only_gives_up(old self) and @owes_the_same(old self)
    invariant every other, _ in old @links {
      @has(other) == (_rest.has(other) or not names(report, other))
    }

    invariant if names_nobody(report) { identical(self, old self) }
    invariant @has_stayers_from(sender, report, old self)

    if choice_for(notice.parting) is :leave_leaver(reason) {
      @part_with(peer, reason, notice.stayers)
    }
  }
}

// Returns why we give up on a report's sender, or none if it's staying with us. A farewell always
// parts us, and a notice does only if its leaver is still with us.
fn Session.reason_to_leave_sender(self, report: Report) -> Reason? {
  // If our own side dropped the sender, that reason comes first. Otherwise we'd tell the others
  // that the sender had dropped us, when it was only answering.
  if @is_led_to(:leave_sender(:others_choice), report) { return :others_choice }
  if report.is_farewell or @is_led_to(:leave_sender(:gave_up_on_us), report) {
    return :gave_up_on_us
  }

  none
}

fn Session.is_led_to(self, choice: Choice, report: Report) -> Bool {
  report.gone.any((leaver, notice) => choice_for(notice.parting) == choice and @links.has(leaver))
}

// Returns the peers of ours that a report's sender hasn't parted from, and isn't about to. It's
// about to part from a leaver's stayers, unless that leaver has gone from us too.
fn Session.stayers_with_sender(self, report: Report) -> Set<Peer> {
  claim every peer: Peer { result.has(peer) == @is_kept_by_sender(peer, report) }

  Set.of(@links.keys().filter(peer => {
    not report.gone.has(peer)
      and report.gone.all((leaver, notice) => @gone.has(leaver) or not notice.stayers.has(peer))
  }))
}
