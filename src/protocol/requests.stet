// The side of a member that knows which packets it has, and asks for the others.
import random { Rng }
import ./distances { Distance, Distances, crossed_in_flight }
import ./messages { NodeId, Packet, Time, end_of_time }
import ./pacing { Pacer }

// A first request waits from 2 to 4 times the distance to the source, until the spread adapts.
const lead = 2
const first_spread = 200

// Waits stop doubling here, so that a long outage isn't followed by as long a silence.
const max_backoff = 64
type Backoff = Int where 1 <= it <= max_backoff

// A missing packet's timer. A round is one request, and any others that crossed it in flight.
type Want { due: Time, wait: Duration, backoff: Backoff = 1, round_began: Time? = none }

pub type Requester {
  source: NodeId,
  pub readonly highest: Int = 0,  // Every packet up to this one is known to exist.
  wants: Map<Packet, Want> = Map(),
  pub readonly pacer: Pacer,
}
  claim @highest >= 0
  claim every packet, _ in @wants { packet <= @highest }

  // The pacer never waits for a request that has been made already, or that will never be made.
  // The first would spoil its count of duplicates, and the second would stop it adapting for good.
  claim if @pacer.waiting_on() is some(packet) {
    @wants.get(packet) is some(want) and want.round_began is none
  }

pub fn Requester.new(source: NodeId) -> Requester {
  Requester { source, pacer: Pacer(lead, first_spread) }
}

pub fn Requester.holds(self, packet: Packet) -> Bool {
  packet <= @highest and not @wants.has(packet)
}

pub fn Requester.due(self, packet: Packet) -> Time? { @wants.get(packet)?.due }

// Starts a timer for each packet up to `highest` that hadn't been heard of.
pub fn Requester.learn_of(edit self, highest: Int, now: Time, distances: Distances, edit rng: Rng) {
  claim @highest == max(old @highest, highest)
  claim every packet: Packet { @holds(packet) == (old self).holds(packet) }
  claim every packet: Packet {
    if packet <= old @highest { @due(packet) == (old self).due(packet) }
  }

  while @highest < highest {
    @highest += 1
    to_source = distances.to(@source)
    @pacer.begin_round(@highest, now, to_source, distances.farthest())
    wait = @pacer.draw(to_source, edit rng)
    @wants[@highest] = Want { due: now + wait, wait }
  }
}

pub fn Requester.receive(edit self, packet: Packet) {
  require packet - 1 <= @highest  // Any gap before it has been noticed.

  @highest = max(@highest, packet)
  @wants.swap_remove(packet)
  @pacer.end_round(packet)
}

// Holds back this member's own request, since someone else has asked.
pub fn Requester.postpone(
  edit self,
  packet: Packet,
  asker: NodeId,
  now: Time,
  distances: Distances,
  edit rng: Rng,
) {
  edit want = @wants.get(packet) else return
  to_asker = distances.to(asker)
  is_duplicate = want.round_began is some(began) and crossed_in_flight(began, now, to_asker)
  if not is_duplicate {
    want.begin_round(now)
    want.wait = max(want.wait, @pacer.draw(distances.to(@source), edit rng) * want.backoff)
  }

  // The wait starts again from now. Adding it to what's left would let a neighbor who asks often
  // put this request off without limit.
  want.due = max(now + want.wait, want.due + 1us)
  @pacer.note_heard(packet, now, to_asker)
}

// Returns true if it's time to ask for the packet, and then sets the timer to ask again.
pub fn Requester.wake(
  edit self,
  packet: Packet,
  now: Time,
  distances: Distances,
  edit rng: Rng,
) -> Bool {
  edit want = @wants.get(packet) else return false
  if now < want.due { return false }

  want.begin_round(now)
  want.wait = @pacer.draw(distances.to(@source), edit rng) * want.backoff
  want.due = now + want.wait
  @pacer.note_sent(packet, now)
  true
}

fn Want.begin_round(edit self, now: Time) {
  @round_began = now
  @backoff = min(@backoff * 2, max_backoff)
}
