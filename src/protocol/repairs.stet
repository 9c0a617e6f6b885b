// The side of a member that answers requests for the packets that it holds.
import random { Rng }
import ./distances { Distance, Distances, crossed_in_flight }
import ./messages { Attempt, Depth, NodeId, Packet, Time }
import ./pacing { Pacer, Speaker }

// A repair that's waiting its turn, and the zone that it will go to.
pub data Answer { due: Time, depth: Depth }

pub type Repairer {
  pending: Map<Packet, Answer> = Map(),
  repaired_at: Map<Packet, Time> = Map(),  // When a repair was last sent or heard, in any zone.
  pub readonly pacers: List<Pacer>,        // By depth.
}
  claim every _, answer in @pending { answer.depth < @pacers.size }

  // A pacer only waits for a repair that's still to come, or it could stop adapting for good.
  claim every depth, pacer in @pacers {
    if pacer.waiting_on() is some(packet) { @pending.get(packet)?.depth == depth }
  }

pub fn Repairer.new(zone_count: Size, speaker: Speaker) -> Repairer {
  Repairer { pacers: List.filled(zone_count, Pacer(speaker)) }
}

pub fn Repairer.answer(self, packet: Packet) -> Answer? { @pending.get(packet) }

pub fn Repairer.due(self, packet: Packet) -> Time? { @pending.get(packet)?.due }

pub spec fn Repairer.pending_count(self) -> Int {
  claim result >= 0
  claim if result == 0 {
    every packet: Packet { @due(packet) is none }
  }

  @pending.size
}

pub spec fn Repairer.last_repair(self, packet: Packet) -> Time? { @repaired_at.get(packet) }

// Whether this is what a request makes of `before`. An answer that was pending stays as it was.
// Otherwise there's a new one to the zone that was asked, timed by the distance to the asker,
// unless a repair was on its way.
pub spec fn Repairer.has_offered(
  self,
  before: Repairer,
  packet: Packet,
  asked: Depth,
  now: Time,
  to_asker: Distance,
) -> Bool {
  if before.answer(packet) is not none { return @answer(packet) == before.answer(packet) }
  if before.last_repair(packet) is some(at) and now - at <= to_asker * 2 {
    return @answer(packet) is none
  }

  @answer(packet) is some(answer)
    and answer.depth == asked
    and now + to_asker <= answer.due <= now + @pacers[asked].longest(to_asker)
}

// Starts the timer for an answer and returns true, unless one is running already, or the request
// crossed a repair that was on its way to the asker.
pub fn Repairer.offer(
  edit self,
  packet: Packet,
  asked: Depth,
  asker: NodeId,
  now: Time,
  distances: Distances,
  edit rng: Rng,
) -> Bool {
  claim @pending_count() == (old self).pending_count() + if result { 1 } else { 0 }

  to_asker = distances.to(asker)
  if @pending.has(packet) { return false }
  if @repaired_at.get(packet) is some(at) and crossed_in_flight(at, now, to_asker) { return false }

  edit pacer = @pacers[asked]
  pacer.adapt_and_begin_round(packet, now, to_asker, distances.farthest(asked))
  @pending[packet] = Answer { due: now + pacer.draw(to_asker, edit rng), depth: asked }
  true
}

// Someone else has repaired the packet. Returns true if that canceled an answer.
pub fn Repairer.stand_down(
  edit self,
  packet: Packet,
  attempt: Attempt,
  depth: Depth,
  now: Time,
  to_repairer: Distance,
) -> Bool {
  claim @pending_count() == (old self).pending_count() - if result { 1 } else { 0 }

  @repaired_at[packet] = now
  @pacers[depth].note_heard(packet, attempt, now, to_repairer)
  canceled = @pending.swap_remove(packet) else return false

  // If the repair went to another zone, this answer's round may have ended with nothing said.
  @pacers[canceled.depth].end_round(packet)
  true
}

// If it's time to send the repair, returns its number and its zone.
pub fn Repairer.wake(edit self, packet: Packet, now: Time) -> (Attempt, Depth)? {
  answer = try @answer(packet)
  if now < answer.due { return none }

  @pending.swap_remove(packet)
  @repaired_at[packet] = now
  (@pacers[answer.depth].note_sent(packet, now), answer.depth)
}
