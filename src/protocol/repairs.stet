// The side of a member that answers requests for the packets that it holds.
import random { Rng }
import ./distances { Distance, Distances, crossed_in_flight }
import ./messages { Attempt, NodeId, Packet, Time, whole_group }
import ./pacing { Pacer }

// An answer waits from 1 to 2 times the distance to the asker, until the spread adapts.
const lead = 1
const first_spread = 100

pub type Repairer {
  pending: Map<Packet, Time> = Map(),      // When each answer is due.
  repaired_at: Map<Packet, Time> = Map(),  // When a repair was last sent or heard.
  pub readonly pacer: Pacer,
}
  claim @pacer.lead == lead

  // The pacer only waits for a repair that's still to come, or it could stop adapting for good.
  claim if @pacer.waiting_on() is some(packet) { @pending.has(packet) }

pub fn Repairer.new() -> Repairer { Repairer { pacer: Pacer(lead, first_spread) } }

pub fn Repairer.due(self, packet: Packet) -> Time? { @pending.get(packet) }

pub spec fn Repairer.pending_count(self) -> Int {
  claim result >= 0
  claim if result == 0 {
    every packet: Packet { @due(packet) is none }
  }

  @pending.size
}

pub spec fn Repairer.last_repair(self, packet: Packet) -> Time? { @repaired_at.get(packet) }

// Whether this is what a request makes of `before`. An answer that was pending stays as it was.
// Otherwise there's a new one, timed by the distance to the asker, unless a repair was on its way.
pub spec fn Repairer.has_offered(
  self,
  before: Repairer,
  packet: Packet,
  now: Time,
  to_asker: Distance,
) -> Bool {
  if before.due(packet) is not none { return @due(packet) == before.due(packet) }
  if before.last_repair(packet) is some(at) and now - at <= to_asker * 2 {
    return @due(packet) is none
  }

  @due(packet) is some(due) and now + to_asker <= due <= now + @pacer.longest(to_asker)
}

// Starts the timer for an answer and returns true, unless one is running already, or the request
// crossed a repair that was on its way to the asker.
pub fn Repairer.offer(
  edit self,
  packet: Packet,
  asker: NodeId,
  now: Time,
  distances: Distances,
  edit rng: Rng,
) -> Bool {
  to_asker = distances.to(asker)
  if @pending.has(packet) { return false }
  if @repaired_at.get(packet) is some(at) and crossed_in_flight(at, now, to_asker) { return false }

  @pacer.begin_round(packet, now, to_asker, distances.farthest(whole_group))
  @pending[packet] = now + @pacer.draw(to_asker, edit rng)
  true
}

// Someone else has repaired the packet. Returns true if that canceled an answer.
pub fn Repairer.stand_down(
  edit self,
  packet: Packet,
  attempt: Attempt,
  now: Time,
  to_repairer: Distance,
) -> Bool {
  @repaired_at[packet] = now
  @pacer.note_heard(packet, attempt, now, to_repairer)
  @pending.swap_remove(packet) is not none
}

// If it's time to send the repair, returns its number.
pub fn Repairer.wake(edit self, packet: Packet, now: Time) -> Attempt? {
  due = try @due(packet)
  if now < due { return none }

  @pending.swap_remove(packet)
  @repaired_at[packet] = now
  @pacer.note_sent(packet, now)
}
