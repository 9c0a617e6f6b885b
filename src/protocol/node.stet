// The rules that every member follows, the source included. A Node has no clock and no network.
// Its driver passes it each message, and wakes it when a packet's timer is due.
part claims/node

import random { Rng }
import ./distances { Distances }
import ./messages { Message, NodeId, Packet, Status, Time, Zones, end_of_time, whole_group }
import ./repairs { Repairer }
import ./requests { AskLimit, Request, Requester }

// What a message made a member do about one packet. Its timer may have changed, so ask `due` again.
pub data Reaction { packet: Packet, step: Step }

pub type Step =
  | noticed    // It found that the packet is missing.
  | postponed  // It put off its request.
  | received   // It got the packet, for the first time.
  | offered    // It began to wait its turn to answer.
  | canceled   // It gave up that answer.

pub type Node {
  pub readonly distances: Distances,
  pub readonly requester: Requester,
  pub readonly repairer: Repairer,
  rng: Rng,
}
  claim @requester.pacers.size == @repairer.pacers.size == @distances.zones.size
  claim every pacer in @repairer.pacers {
    pacer.speaker == if @distances.is_source() { :source } else { :holder }
  }

  // Nobody is waiting to repair a packet that they don't have.
  claim every packet: Packet { @repairer.due(packet) is none or @requester.holds(packet) }

pub fn Node.new(id: NodeId, zones: Zones, rng: Rng, ask_limit: AskLimit? = none) -> Node {
  claim result.distances == Distances(id, zones)
  claim result.highest() == 0 and result.requester.limit == ask_limit
  claim result.requester.held_count() == 0 and result.repairer.pending_count() == 0
  claim every packet: Packet { not result.holds(packet) and result.due(packet) is none }
  claim every packet: Packet { result.repairer.last_repair(packet) is none }

  distances = Distances(id, zones)
  Node {
    distances,
    requester: Requester(zones.size, ask_limit),
    repairer: Repairer(zones.size, if distances.is_source() { :source } else { :holder }),
    rng,
  }
}

// Every packet up to this one is known to exist.
pub fn Node.highest(self) -> Int { @requester.highest }

pub fn Node.holds(self, packet: Packet) -> Bool { @requester.holds(packet) }

// When this member will ask for the packet if it's missing, or repair it if it's held.
pub fn Node.due(self, packet: Packet) -> Time? {
  // No missing packet is ever abandoned.
  claim if packet <= @highest() and not @holds(packet) { result is not none }

  @requester.due(packet) else @repairer.due(packet)
}

// Makes the next packet. Only the source does this.
pub fn Node.publish(edit self) -> Packet {
  claim result == (old self).highest() + 1 and @highest() == result
  claim @requester.held_count() == (old @requester).held_count() + 1
  claim every packet: Packet {
    @holds(packet) == ((old self).holds(packet) or packet == result)
  }

  claim every packet: Packet { @due(packet) == (old self).due(packet) }
  claim every packet: Packet { @requester.has_same_timer(old @requester, packet) }
  claim @distances == old @distances and identical(@repairer, old @repairer)
  claim @requester.limit == old @requester.limit

  next = @highest() + 1
  @requester.receive(next)
  next
}

pub fn Node.status(self, now: Time) -> Status {
  claim (result.highest else 0) == @highest()
  claim result.sent_at == now and result.echoes == @distances.echoes
  claim result.zones == @distances.zones

  Status {
    sent_at: now,
    highest: Packet.of(@highest()),
    echoes: @distances.echoes,
    zones: @distances.zones,
  }
}

// The rules that these claims name are spelled out in claims/node.stet, in the same order.
pub fn Node.hear(edit self, sender: NodeId, message: Message, now: Time) -> List<Reaction> {
  // Knowing: a member goes by what has arrived, and knows of a packet from any later number too.
  claim @holds_what_arrived(old self, message)
  claim @highest() == max((old self).highest(), message.highest())
  claim @measures_by_statuses(old self, sender, message, now)

  // Asking: each new loss starts a wait, and another's request for that packet starts it again.
  claim @waits_for_new_losses(old self, message, now)
  claim @never_moves_inward(old self)
  claim @asks_later(old self, message)
  claim if message is :request(packet, attempt, zone) and not (old self).holds(packet) {
    request = Request { packet, attempt, depth: @distances.depth_of(zone), asker: sender }
    @requester.has_held_back(old @requester, request, now, @distances)
      and @requester.has_restarted_limit(old @requester, packet, now)
  }

  // The limit: no wait runs past it, and each request that's heard starts it again.
  claim @requester.limit == old @requester.limit
  claim @asks_for_new_losses_within_limit(old self, now)
  claim @holds_back_within_limit(old self, message, now)
  claim @leaves_time_to_answer(message, now)

  // Answering: a holder that's asked offers to answer in that zone, unless a repair has excused it.
  claim if message is :request(packet, _, zone) and (old self).holds(packet) {
    asked = @distances.depth_of(zone)
    @repairer.has_offered(old @repairer, packet, asked, now, @distances.to(sender))
  }

  claim @answers_promptly_if_source(old self, sender, message, now)
  claim @keeps_other_answers(old self, message)
  claim @remembers_repairs(old self, message, now)

  // Stopping: a repair ends both of its packet's timers, and an original ends only the requests.
  claim if message is :repair(packet, _, _) { @due(packet) is none }
  claim if message is :original(packet) { @due(packet) == (old @repairer).due(packet) }
  claim @keeps_other_timers(old self, message)

  // The driver: it sets alarms by the reactions, and counts them to know when a run is over.
  claim @reports_changed_timers(old self, result)
  claim @reports_each_step_once(old self, message, result)
  claim @repairer.pending_count() == (old @repairer).pending_count() + answers_added(result)
  claim @requester.held_count() == (old @requester).held_count() + packets_added(result)

  var reactions = List<Reaction>()
  match message {
    :original(packet) => @receive(packet, now, edit reactions)
    :repair(packet, attempt, zone) => {
      depth = @distances.depth_of(zone)
      @receive(packet, now, edit reactions)
      if @repairer.stand_down(packet, attempt, depth, now, @distances.to(sender)) {
        reactions.push(Reaction { packet, step: :canceled })
      }
    }
    :request(packet, attempt, zone) => {
      depth = @distances.depth_of(zone)
      add_notices(edit reactions, @highest(), packet)
      request = Request { packet, attempt, depth, asker: sender }
      if @requester.hear(request, now, @distances, edit @rng) {
        reactions.push(Reaction { packet, step: :postponed })
      } else if @repairer.offer(packet, depth, sender, now, @distances, edit @rng) {
        reactions.push(Reaction { packet, step: :offered })
      }
    }
    :status(status) => {
      @distances.hear(sender, status, now)
      if status.highest is some(highest) { @learn_of(highest, now, edit reactions) }
    }
  }

  reactions
}

// Returns the message to multicast, if the packet's timer has run out. A call at any other time is
// harmless, so a driver never has to cancel an alarm. After a request, ask `due` again.
pub fn Node.wake(edit self, packet: Packet, now: Time) -> Message? {
  claim (result is not none) == ((old self).due(packet) is some(due) and due <= now)
  claim if result is some(message) {
    if @holds(packet) { message.repairs(packet) } else { message.requests(packet) }
  }

  claim @highest() == (old self).highest()
  claim @requester.held_count() == (old @requester).held_count()
  claim every other: Packet { @holds(other) == (old self).holds(other) }
  claim every other: Packet {
    if other != packet {
      @due(other) == (old self).due(other) and @requester.has_same_timer(old @requester, other)
    }
  }

  claim @distances == old @distances

  // A request is followed by a wait from the next window.
  claim if result is some(:request(_, _, zone)) {
    (old @requester).depth(packet) is some(asked)
      and zone == @distances.zones[asked]
      and @requester.has_asked(old @requester, packet, asked, now, @distances)
  }

  // However wide that window is, it will ask again within its limit.
  claim @requester.limit == old @requester.limit
  claim if result is some(:request(_, _, _)) and @requester.limit is some(limit) {
    @due(packet) is some(next) and next <= now + limit
  }

  // No zone strands a packet. The next request goes one zone farther, or to the whole group again.
  claim if result is some(:request(_, _, _)) and (old @requester).depth(packet) is some(asked) {
    @requester.depth(packet) == max(asked - 1, whole_group)
  }

  // A repair goes to the zone that its answer was for, and every other answer stays as it was.
  claim if result is some(:repair(_, _, zone)) {
    (old @repairer).answer(packet) is some(answer) and zone == @distances.zones[answer.depth]
  }

  claim every other: Packet {
    @repairer.answer(other) == (old @repairer).answer(other)
      or (other == packet and @repairer.answer(other) is none)
  }

  // A false alarm changes nothing, and an answer is only sent once.
  claim if result is none { identical(self, old self) }
  claim if result is some(:repair(_, _, _)) { @due(packet) is none }
  claim @repairer.pending_count()
    == (old @repairer).pending_count() - if result is some(:repair(_, _, _)) { 1 } else { 0 }
  claim every other: Packet {
    @repairer.last_repair(other)
      == if result is some(sent) and sent.repairs(other) {
        now
      } else {
        (old @repairer).last_repair(other)
      }
  }

  if @requester.wake(packet, now, @distances, edit @rng) is some((attempt, depth)) {
    return :request(packet, attempt, @distances.zones[depth])
  }

  (attempt, depth) = try @repairer.wake(packet, now)
  :repair(packet, attempt, @distances.zones[depth])
}

fn Node.learn_of(edit self, highest: Int, now: Time, edit reactions: List<Reaction>) {
  if highest <= @highest() { return }  // Nearly every message tells a member of no new loss.

  add_notices(edit reactions, @highest(), highest)
  @requester.learn_of(highest, now, @distances, edit @rng)
}

fn Node.receive(edit self, packet: Packet, now: Time, edit reactions: List<Reaction>) {
  @learn_of(packet - 1, now, edit reactions)
  if not @holds(packet) { reactions.push(Reaction { packet, step: :received }) }
  @requester.receive(packet)
}

// Tells the driver that the packets after `known` and up to `highest` are missing.
fn add_notices(edit reactions: List<Reaction>, known: Int, highest: Int) {
  claim every packet: Packet {
    if known < packet <= highest { mentions(reactions, packet) }
  }

  claim every reaction: Reaction {
    reactions.count_of(reaction)
      == (old reactions).count_of(reaction) + notices(reaction, known, highest)
  }

  claim answers_added(reactions) == answers_added(old reactions)
  claim packets_added(reactions) == packets_added(old reactions)

  for before in known..highest {
    reactions.push(Reaction { packet: before + 1, step: :noticed })
  }
}
