// The side of a member that knows which packets it has, and asks for the others.
import random { Rng }
import ./distances { Distance, Distances, crossed_in_flight }
import ./messages { Attempt, NodeId, Packet, Time, whole_group }
import ./pacing { Pacer }

// A first request waits from 2 to 4 times the distance to the source, until the spread adapts.
const lead = 2
const first_spread = 200

// Waits stop doubling here, so that a long outage isn't followed by as long a silence.
const max_backoff = 64
type Backoff = Int where 1 <= it <= max_backoff

// A missing packet's timer. A round is one request, and any others within a round trip of it.
type Want { due: Time, wait: Duration, backoff: Backoff = 1, round_began: Time? = none }

pub type Requester {
  pub readonly highest: Int = 0,  // Every packet up to this one is known to exist.
  wants: Map<Packet, Want> = Map(),
  pub readonly pacer: Pacer,
}
  claim @highest >= 0 and @pacer.lead == lead
  claim every packet, _ in @wants { packet <= @highest }

  // The pacer never waits for a request that has been made already, or that will never be made.
  // The first would spoil its count of duplicates, and the second would stop it adapting for good.
  claim if @pacer.waiting_on() is some(packet) {
    @wants.get(packet) is some(want) and want.round_began is none
  }

pub fn Requester.new() -> Requester { Requester { pacer: Pacer(lead, first_spread) } }

pub fn Requester.holds(self, packet: Packet) -> Bool {
  packet <= @highest and not @wants.has(packet)
}

pub spec fn Requester.held_count(self) -> Int {
  claim result <= @highest
  claim if result == @highest {
    every packet: Packet { @holds(packet) == (packet <= @highest) }
  }

  @highest - @wants.size
}

pub fn Requester.due(self, packet: Packet) -> Time? { @wants.get(packet)?.due }

// Starts a timer for each packet up to `highest` that hadn't been heard of.
pub fn Requester.learn_of(edit self, highest: Int, now: Time, distances: Distances, edit rng: Rng) {
  claim @highest == max(old @highest, highest) and @held_count() == (old self).held_count()
  claim every packet: Packet { @holds(packet) == (old self).holds(packet) }
  claim every packet: Packet {
    if packet <= old @highest { @has_same_timer(old self, packet) }
  }

  claim every packet: Packet {
    if old @highest < packet <= highest { @has_noticed(packet, now, distances) }
  }

  while @highest < highest {
    // Only the first packet of a gap can change the spread, so they all have the same window.
    invariant @highest == old @highest or @pacer.is_busy(now, distances.farthest(whole_group))
    invariant every packet: Packet {
      if old @highest < packet <= @highest { @has_noticed(packet, now, distances) }
    }

    @highest += 1
    to_source = distances.span(whole_group)
    @pacer.begin_round(@highest, now, to_source, distances.farthest(whole_group))
    wait = @pacer.draw(to_source, edit rng)
    @wants[@highest] = Want { due: now + wait, wait }
  }
}

pub fn Requester.receive(edit self, packet: Packet) {
  require packet - 1 <= @highest  // Any gap before it has been noticed.

  @highest = max(@highest, packet)
  @wants.swap_remove(packet)
  @pacer.end_round(packet)
}

// Holds back this member's own request, since someone else has asked.
pub fn Requester.postpone(
  edit self,
  packet: Packet,
  attempt: Attempt,
  asker: NodeId,
  now: Time,
  distances: Distances,
  edit rng: Rng,
) {
  claim if (old self).due(packet) is not none {
    @has_held_back(old self, packet, asker, now, distances)
  }

  claim every other: Packet { other == packet or @has_same_timer(old self, other) }
  claim @pacer.spread == old @pacer.spread

  edit want = @wants.get(packet) else return
  to_asker = distances.to(asker)
  is_same_round = want.round_began is some(began) and crossed_in_flight(began, now, to_asker)
  if not is_same_round {
    want.begin_round(now)
    want.wait = max(want.wait, @pacer.draw(distances.span(whole_group), edit rng) * want.backoff)
  }

  // The wait starts again from now. Adding it to what's left would let a neighbor who asks often
  // put this request off without limit.
  want.due = max(now + want.wait, want.due + 1us)
  @pacer.note_heard(packet, attempt, now, to_asker)
}

// Someone has asked for a packet that this member holds. If it was missing here a moment ago, that
// may be a duplicate which the repair overtook.
pub fn Requester.note_late_request(
  edit self,
  packet: Packet,
  attempt: Attempt,
  now: Time,
  to_asker: Distance,
) {
  @pacer.note_heard(packet, attempt, now, to_asker)
}

// If it's time to ask for the packet, sets the timer to ask again and returns the request's number.
pub fn Requester.wake(
  edit self,
  packet: Packet,
  now: Time,
  distances: Distances,
  edit rng: Rng,
) -> Attempt? {
  edit want = @wants.get(packet) else return none
  if now < want.due { return none }

  want.begin_round(now)
  want.wait = @pacer.draw(distances.span(whole_group), edit rng) * want.backoff
  want.due = now + want.wait
  @pacer.note_sent(packet, now)
}

fn Want.begin_round(edit self, now: Time) {
  @round_began = now
  @backoff = min(@backoff * 2, max_backoff)
}

// The rest of this file defines what Node's claims say about a missing packet's timer.

pub spec fn Requester.has_same_timer(self, before: Requester, packet: Packet) -> Bool {
  @wants.get(packet) == before.wants.get(packet)
}

// The first wait has just begun. It's at least 2 distances from the source.
pub spec fn Requester.has_noticed(self, packet: Packet, now: Time, distances: Distances) -> Bool {
  to_source = distances.span(whole_group)
  @wants.get(packet) is some(want)
    and want.backoff == 1
    and want.round_began is none
    and to_source * 2 <= want.wait <= @pacer.longest(to_source)
    and want.due == now + want.wait
}

// This member has just asked, and will ask again after a wait from the next window.
pub spec fn Requester.has_asked(
  self,
  before: Requester,
  packet: Packet,
  now: Time,
  distances: Distances,
) -> Bool {
  want = @wants.get(packet) else return false
  to_source = distances.span(whole_group)
  is_next_round(want, before.wants.get(packet), now)
    and to_source * 2 * want.backoff <= want.wait <= @pacer.longest(to_source) * want.backoff
    and want.due == now + want.wait
}

// Someone else has just asked, so a whole wait begins again. Within a round it's as long as the
// last one. Otherwise it's from the next window, unless the last one was longer.
pub spec fn Requester.has_held_back(
  self,
  before: Requester,
  packet: Packet,
  asker: NodeId,
  now: Time,
  distances: Distances,
) -> Bool {
  want = @wants.get(packet) else return false
  was = before.wants.get(packet)
  restart = now + want.wait
  if not (restart <= want.due <= max(restart, was?.due else restart) + 1us) { return false }

  if was is some(last)
      and last.round_began is some(began)
      and now - began <= distances.to(asker) * 2 {
    return want == Want { ..last, due: want.due }
  }

  (to_source, last_wait) = (distances.span(whole_group), was?.wait else 0s)
  is_next_round(want, was, now)
    and want.wait >= max(last_wait, to_source * 2 * want.backoff)
    and want.wait <= max(last_wait, @pacer.longest(to_source) * want.backoff)
}

// Each round's window is twice the last one's, up to 64 times the first.
spec fn is_next_round(want: Want, was: Want?, now: Time) -> Bool {
  want.round_began == now and want.backoff == min((was?.backoff else 1) * 2, 64)
}
