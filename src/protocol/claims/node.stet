// What the claims of Node.hear mean. In each rule, `before` is the member before it heard the
// message, and `self` is the member afterward.
part of node

// A packet is held once it has arrived, and not before.
spec fn Node.holds_what_arrived(self, before: Node, message: Message) -> Bool {
  every packet: Packet {
    @holds(packet)
      == (before.holds(packet) or message == :original(packet) or message.repairs(packet))
  }
}

// Distances come from statuses, and from nothing else.
spec fn Node.measures_by_statuses(
  self,
  before: Node,
  sender: NodeId,
  message: Message,
  now: Time,
) -> Bool {
  :status(status) = message else return @distances == before.distances
  @distances.has_heard(before.distances, sender, status, now)
}

// Each loss that the message reveals gets a first wait, which is for the member's smallest zone.
spec fn Node.waits_for_new_losses(self, before: Node, message: Message, now: Time) -> Bool {
  every packet: Packet {
    if before.highest() < packet <= @highest() and not is_about(message, packet) {
      @requester.has_noticed(packet, now, @distances)
    }
  }
}

// Nothing sends a member back to a smaller zone.
spec fn Node.never_moves_inward(self, before: Node) -> Bool {
  every packet: Packet {
    if before.requester.depth(packet) is some(was) and @requester.depth(packet) is some(depth) {
      depth <= was
    }
  }
}

// Another's request postpones this member's own, and never cancels it.
spec fn Node.asks_later(self, before: Node, message: Message) -> Bool {
  :request(packet, _, _) = message else return true
  was_due = before.due(packet) else return true
  if before.holds(packet) or was_due > end_of_time { return true }

  @due(packet) is some(due) and due > was_due
}

// However a loss is noticed, the member will ask within its limit.
spec fn Node.asks_for_new_losses_within_limit(self, before: Node, now: Time) -> Bool {
  limit = @requester.limit else return true
  every packet: Packet {
    if packet > before.highest() { (@due(packet) else now) <= now + limit }
  }
}

// Holding back can't leave a member silent for longer than its limit after the request that it
// heard, except for the microsecond that it takes to postpone a timer which was there already.
spec fn Node.holds_back_within_limit(self, before: Node, message: Message, now: Time) -> Bool {
  :request(packet, _, _) = message else return true
  limit = @requester.limit else return true
  last_deadline = before.requester.deadline(packet) else return true
  @due(packet) is some(due)
    and @requester.deadline(packet) is some(deadline)
    and due <= deadline <= max(now + limit, last_deadline + 1us)
}

// After a request, a member holds back for a whole wait or a whole limit, however little of the
// last limit was left.
spec fn Node.leaves_time_to_answer(self, message: Message, now: Time) -> Bool {
  :request(packet, _, _) = message else return true
  wait = @requester.wait(packet) else return true
  @due(packet) is some(due) and due >= now + min(wait, @requester.limit else wait)
}

// The source may be the only holder, so it sets a new answer's timer for at most two distances,
// whatever it has heard before.
spec fn Node.answers_promptly_if_source(
  self,
  before: Node,
  sender: NodeId,
  message: Message,
  now: Time,
) -> Bool {
  :request(packet, _, _) = message else return true
  due = @repairer.due(packet) else return true
  if not @distances.is_source() or before.repairer.due(packet) is not none { return true }

  due <= now + @distances.to(sender) * 2
}

// Only a request or a repair for a packet can start, change or cancel the answer for it.
spec fn Node.keeps_other_answers(self, before: Node, message: Message) -> Bool {
  every packet: Packet {
    if not message.requests(packet) and not message.repairs(packet) {
      @repairer.answer(packet) == before.repairer.answer(packet)
    }
  }
}

// Only a repair that was really heard can excuse a holder from answering.
spec fn Node.remembers_repairs(self, before: Node, message: Message, now: Time) -> Bool {
  every packet: Packet {
    @repairer.last_repair(packet)
      == if message.repairs(packet) { now } else { before.repairer.last_repair(packet) }
  }
}

// A message never starts, moves or stops the timer of another packet that was known already.
spec fn Node.keeps_other_timers(self, before: Node, message: Message) -> Bool {
  every packet: Packet {
    if packet <= before.highest() and not is_about(message, packet) {
      @due(packet) == before.due(packet) and @requester.has_same_timer(before.requester, packet)
    }
  }
}

// No timer changes without the driver being told.
spec fn Node.reports_changed_timers(self, before: Node, reactions: [Reaction]) -> Bool {
  every packet: Packet {
    @due(packet) == before.due(packet) or mentions(reactions, packet)
  }
}

// The driver is told of each step that the member took exactly once, and of no other.
spec fn Node.reports_each_step_once(
  self,
  before: Node,
  message: Message,
  reactions: [Reaction],
) -> Bool {
  every reaction: Reaction {
    reactions.count_of(reaction) == if took_step(before, self, message, reaction) { 1 } else { 0 }
  }
}

pub spec fn answers_added(reactions: [Reaction]) -> Int {
  reactions.count(each => each.step is :offered) - reactions.count(each => each.step is :canceled)
}

pub spec fn packets_added(reactions: [Reaction]) -> Int {
  reactions.count(each => each.step is :received)
}

// What each Step means, in terms of the member before and after a message.
spec fn took_step(before: Node, after: Node, message: Message, reaction: Reaction) -> Bool {
  packet = reaction.packet
  match reaction.step {
    :noticed => before.highest() < packet <= after.highest() and not after.holds(packet)
    :postponed => message.requests(packet) and not after.holds(packet)
    :received => after.holds(packet) and not before.holds(packet)
    :offered => before.repairer.due(packet) is none and after.repairer.due(packet) is not none
    :canceled => before.repairer.due(packet) is not none and after.repairer.due(packet) is none
  }
}

// How often a reaction is among the notices for the packets after `known` and up to `highest`.
spec fn notices(reaction: Reaction, known: Int, highest: Int) -> Int {
  if reaction.step is :noticed and known < reaction.packet <= highest { 1 } else { 0 }
}

spec fn is_about(message: Message, packet: Packet) -> Bool {
  message == :original(packet) or message.requests(packet) or message.repairs(packet)
}

spec fn mentions(reactions: [Reaction], packet: Packet) -> Bool {
  any reaction in reactions { reaction.packet == packet }
}
