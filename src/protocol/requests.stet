// The side of a member that knows which packets it has, and asks for the others.
part claims/requests

import random { Rng }
import ./distances { Distance, Distances, crossed_in_flight }
import ./messages { Attempt, Depth, NodeId, Packet, Time, whole_group }
import ./pacing { Pacer }

// A zone that's been asked has this many of its spans to answer, before the next one's wait begins.
const spans_to_answer = 4

// Waits stop doubling here, so that a long outage isn't followed by as long a silence.
const max_backoff = 64
type Backoff = Int where 1 <= it <= max_backoff

// How soon a member has to ask for a missing packet, and then to ask again.
pub type AskLimit = Duration where it >= 1ms

// Another member's request, with the depth of the zone that it asked.
pub data Request { packet: Packet, attempt: Attempt, depth: Depth, asker: NodeId }

// A missing packet's timer, and the zone that it will ask. Only the whole group is asked more than
// once. A request there doubles the wait, unless it crossed the last one that did.
type Want {
  due: Time,
  wait: Duration,   // As it was drawn, even if the deadline cut it short.
  deadline: Time?,  // When the limit runs out, if there is one.
  depth: Depth,
  backoff: Backoff = 1,
  doubled_at: Time? = none,
}

pub type Requester {
  pub readonly highest: Int = 0,  // Every packet up to this one is known to exist.
  wants: Map<Packet, Want> = Map(),
  pub readonly pacers: List<Pacer>,  // By depth.
  pub readonly limit: AskLimit?,
}
  claim @highest >= 0 and @pacers.size > 0
  claim every pacer in @pacers { pacer.speaker is :asker }
  claim every packet, want in @wants { packet <= @highest and want.depth < @pacers.size }

  // With a limit, every timer has a deadline, and is never set past it.
  claim every _, want in @wants {
    if want.deadline is some(deadline) {
      @limit is not none and want.due <= deadline
    } else {
      @limit is none
    }
  }

  // Only requests to the whole group double a wait.
  claim every _, want in @wants {
    want.depth == whole_group or (want.backoff == 1 and want.doubled_at is none)
  }

  // A pacer only waits for a packet's first request to its zone, and only while that's still to
  // come. Otherwise it would mistime the round, or stop adapting for good.
  claim every depth, pacer in @pacers {
    if pacer.waiting_on() is some(packet) {
      @wants.get(packet) is some(want) and want.depth == depth and want.doubled_at is none
    }
  }

pub fn Requester.new(zone_count: Size, limit: AskLimit? = none) -> Requester {
  require zone_count > 0

  Requester { pacers: List.filled(zone_count, Pacer(:asker)), limit }
}

fn Requester.smallest_zone(self) -> Depth { @pacers.size - 1 }

pub fn Requester.holds(self, packet: Packet) -> Bool {
  packet <= @highest and not @wants.has(packet)
}

pub spec fn Requester.held_count(self) -> Int {
  claim result <= @highest
  claim if result == @highest {
    every packet: Packet { @holds(packet) == (packet <= @highest) }
  }

  @highest - @wants.size
}

pub fn Requester.due(self, packet: Packet) -> Time? { @wants.get(packet)?.due }

pub spec fn Requester.deadline(self, packet: Packet) -> Time? { (try @wants.get(packet)).deadline }

// The length of a missing packet's wait, as it was drawn.
pub spec fn Requester.wait(self, packet: Packet) -> Duration? { @wants.get(packet)?.wait }

// The zone that this member will ask next for a missing packet.
pub spec fn Requester.depth(self, packet: Packet) -> Depth? { @wants.get(packet)?.depth }

// Starts a timer for each packet up to `highest` that hadn't been heard of.
pub fn Requester.learn_of(edit self, highest: Int, now: Time, distances: Distances, edit rng: Rng) {
  require distances.zones.size == @pacers.size

  claim @highest == max(old @highest, highest) and @held_count() == (old self).held_count()
  claim every packet: Packet { @holds(packet) == (old self).holds(packet) }
  claim every packet: Packet {
    if packet <= old @highest { @has_same_timer(old self, packet) }
  }

  claim every packet: Packet {
    if old @highest < packet <= highest { @has_noticed(packet, now, distances) }
  }

  depth = @smallest_zone()
  deadline = @limit.map(limit => now + limit)
  while @highest < highest {
    // Only the first packet of a gap can change the spread, so they all have the same window.
    invariant @highest == old @highest or @pacers[depth].is_busy(now, distances.farthest(depth))
    invariant every packet: Packet {
      if old @highest < packet <= @highest { @has_noticed(packet, now, distances) }
    }

    @highest += 1
    span = distances.span(depth)
    @pacers[depth].adapt_and_begin_round(@highest, now, span, distances.farthest(depth))
    wait = @pacers[depth].draw(span, edit rng)
    @wants[@highest] = Want { due: no_later(now + wait, deadline), wait, deadline, depth }
  }
}

pub fn Requester.receive(edit self, packet: Packet) {
  require packet - 1 <= @highest  // Any gap before it has been noticed.

  @highest = max(@highest, packet)
  if @wants.swap_remove(packet) is some(want) { @pacers[want.depth].end_round(packet) }
}

// Someone else has asked for a packet. If it's missing here, holds back this member's own request
// and returns true.
pub fn Requester.hear(
  edit self,
  request: Request,
  now: Time,
  distances: Distances,
  edit rng: Rng,
) -> Bool {
  require request.depth < @pacers.size, distances.zones.size == @pacers.size

  claim result == not (old self).holds(request.packet)
  claim if result { @has_held_back(old self, request, now, distances) }
  claim if result { @has_restarted_limit(old self, request.packet, now) }

  packet = request.packet
  if packet > @highest {
    // The request itself reveals the loss, so the first wait and the limit both start here.
    @learn_of(packet, now, distances, edit rng)
  } else if edit @wants.get(packet) is some(want) {
    // It stands in for this member's own, so the limit restarts, with room to postpone the timer.
    if @limit is some(limit) { want.deadline = max(now + limit, want.due + 1us) }
  } else {
    // If the packet was missing a moment ago, this may be a duplicate which the repair overtook.
    @pacers[request.depth].note_heard(packet, request.attempt, now, distances.to(request.asker))
    return false
  }

  @postpone(request, now, distances, edit rng)
  true
}

// Starts a missing packet's wait again, within the deadline that it has.
fn Requester.postpone(edit self, request: Request, now: Time, distances: Distances, edit rng: Rng) {
  require request.depth < @pacers.size, distances.zones.size == @pacers.size
  proved require @wants.has(request.packet)

  claim @has_held_back(old self, request, now, distances)
  claim @deadline(request.packet) == (old self).deadline(request.packet)
  claim every other: Packet { other == request.packet or @has_same_timer(old self, other) }
  claim @pacers.size == old @pacers.size and @limit == old @limit
  claim @pacers[@smallest_zone()].spread == (old @pacers)[@smallest_zone()].spread

  (packet, asked) = (request.packet, request.depth)
  edit want = @wants[packet]
  to_asker = distances.to(request.asker)
  if asked < want.depth { want.move_to(asked, packet, now, distances, edit @pacers) }
  @pacers[asked].note_heard(packet, request.attempt, now, to_asker)

  has_crossed = want.doubled_at is some(at) and crossed_in_flight(at, now, to_asker)
  if asked == want.depth and not has_crossed {
    wait = want.advance(packet, now, distances, edit @pacers, edit rng)
    want.wait = max(want.wait, wait)
  }

  // The wait starts again from now. Adding it to what's left would let a neighbor who asks often
  // put this request off without limit.
  want.due = no_later(max(now + want.wait, want.due + 1us), want.deadline)
}

// If it's time to ask for the packet, sets the timer to ask again, and returns the request's number
// and its zone.
pub fn Requester.wake(
  edit self,
  packet: Packet,
  now: Time,
  distances: Distances,
  edit rng: Rng,
) -> (Attempt, Depth)? {
  edit want = @wants.get(packet) else return none
  if now < want.due { return none }

  asked = want.depth
  attempt = @pacers[asked].note_sent(packet, now)
  want.wait = want.advance(packet, now, distances, edit @pacers, edit rng)
  want.deadline = @limit.map(limit => now + limit)
  want.due = no_later(now + want.wait, want.deadline)
  (attempt, asked)
}

fn no_later(due: Time, deadline: Time?) -> Time { min(due, deadline else due) }

// The present zone has just been asked. Moves to the next one out, or doubles the whole group's
// window, and draws a wait from that.
fn Want.advance(
  edit self,
  packet: Packet,
  now: Time,
  distances: Distances,
  edit pacers: List<Pacer>,
  edit rng: Rng,
) -> Duration {
  asked_span = distances.span(@depth)
  if @depth == whole_group {
    @doubled_at = now
    @backoff = min(@backoff * 2, max_backoff)
    return pacers[whole_group].draw(asked_span, edit rng) * @backoff
  }

  @move_to(@depth - 1, packet, now, distances, edit pacers)
  asked_span * spans_to_answer + pacers[@depth].draw(distances.span(@depth), edit rng)
}

// Leaves the present zone's round, and joins a wider one's.
fn Want.move_to(
  edit self,
  depth: Depth,
  packet: Packet,
  now: Time,
  distances: Distances,
  edit pacers: List<Pacer>,
) {
  pacers[@depth].end_round(packet)
  pacers[depth].adapt_and_begin_round(packet, now, distances.span(depth), distances.farthest(depth))
  @depth = depth
}
