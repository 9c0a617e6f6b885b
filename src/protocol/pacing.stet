// Randomized waits that grow with distance, and adapt to the duplicates that they let through.
// For each of its zones, a member has one Pacer for its requests and another for its repairs.
//
// A round is one member's part in one zone's requests, or repairs, for one packet. It begins when
// the member starts to wait its turn there. Any number of rounds may be going on, and the
// duplicates of all of them are counted, but only one at a time is timed. The spread adapts when
// that one is over.
import random { Rng }
import ./distances { Distance, crossed_in_flight }
import ./messages { Attempt, Packet, Time }

// The width of the window that a wait is drawn from, as a percentage of the distance.
pub type Spread = Int where min_spread <= it <= max_spread
const min_spread = 100
const max_spread = 100_000  // Wide enough to separate a thousand members at the same distance.

// The part of a wait that isn't random, in distances. It's what lets nearer members go first.
pub type Lead = Int where 1 <= it <= 2

// Whose waits a Pacer times. Until the spread adapts, a request waits from 2 to 4 distances, and an
// answer from 1 to 2.
pub table Speaker | lead: Lead | first_spread: Spread {
  asker           | 2          | 200
  holder          | 1          | 100
  source          | 1          | 100
}

const duplicates_to_double = 8
const slow_distances = 8  // A round is slow if nobody has spoken after this many distances.

pub type Pacer {
  pub readonly speaker: Speaker,
  pub readonly spread: Spread,
  timed: TimedRound? = none,
  records: Map<Packet, PacketRecord> = Map(),
  duplicates: Map<Packet, Size> = Map(),  // Those counted since the spread last adapted.
}
  // The source's answers never adapt, since it may be the only holder, and the duplicates among
  // other holders mustn't delay it then.
  claim if @speaker is :source { @spread == @speaker.first_spread }

  // No duplicate is forgotten before it has widened the window, and it can't narrow meanwhile.
  claim every method {
    every packet: Packet {
      if (old self).counted(packet) > 0 and @speaker is not :source {
        (@spread == old @spread and @counted(packet) >= (old self).counted(packet))
          or @spread > old @spread
          or @spread == max_spread
      }
    }
  }

// The round that decides when the spread adapts, and whether it was slow. If every round did, a
// burst of losses, all drawn from the same spread, would correct it many times over.
type TimedRound {
  packet: Packet,
  began: Time,
  distance: Distance,
  first_message_at: Time? = none,  // When this member first sent or heard one in this round.
}

// What it takes to number a packet's attempts and to spot its duplicates. It outlasts any round.
type PacketRecord {
  latest: Opening? = none,
  has_had_round: Bool = false,  // Its duplicates only count from then on.
}

// A message with a higher attempt than any that this member had sent or heard for its packet.
type Opening { at: Time, attempt: Attempt }

pub fn Pacer.new(speaker: Speaker) -> Pacer { Pacer { speaker, spread: speaker.first_spread } }

// The timed round's packet, if nobody has spoken in it yet. No other round is timed meanwhile.
pub spec fn Pacer.waiting_on(self) -> Packet? {
  if @timed is some(round) and round.first_message_at is none { round.packet } else { none }
}

// Whether the timed round could still bring a duplicate.
pub spec fn Pacer.is_busy(self, now: Time, farthest: Distance) -> Bool {
  @timed is some(round)
    and if round.first_message_at is some(first) { now - first <= farthest * 2 } else { true }
}

// The duplicates that a packet has drawn since the spread last adapted.
spec fn Pacer.counted(self, packet: Packet) -> Int { @duplicates.get(packet) else 0 }

// The longest wait that can be drawn.
pub spec fn Pacer.longest(self, distance: Distance) -> Duration {
  distance * @speaker.lead + distance * @spread / 100
}

pub fn Pacer.draw(self, distance: Distance, edit rng: Rng) -> Duration {
  claim result > 0s
  claim distance * @speaker.lead <= result <= @longest(distance)

  width = distance * @spread / 100
  distance * @speaker.lead + rng.between(0, width.micros()) * 1us
}

// Call this before the first wait for a packet is drawn, so that it's drawn from the adapted
// spread. The new round is timed unless another still is.
pub fn Pacer.adapt_and_begin_round(
  edit self,
  packet: Packet,
  now: Time,
  distance: Distance,
  farthest: Distance,
) {
  // A burst of losses corrects the spread once.
  claim if (old self).is_busy(now, farthest) {
    self == Pacer { ..old self, records: @records }
  } else {
    @waiting_on() == packet
  }

  // Even in a burst the round is remembered, and nothing else changes about any packet.
  claim every other: Packet {
    was = (old @records).get(other)
    @records.get(other)
      == if other == packet {
        PacketRecord { ..(was else PacketRecord {}), has_had_round: true }
      } else {
        was
      }
  }

  // Once the timed round is over, any packet's duplicate widens the window, and the count restarts.
  claim every other: Packet {
    if old @timed is not none
        and not (old self).is_busy(now, farthest)
        and @speaker is not :source {
      @counted(other) == 0
        and ((old self).counted(other) == 0 or @spread > old @spread or @spread == max_spread)
    }
  }

  @adapt_if_due(now, farthest)
  @records.get_or_insert(packet, PacketRecord {}).has_had_round = true
  if @timed is none { @timed = TimedRound { packet, began: now, distance } }
}

// The timed round is over once someone has spoken, and any duplicates have had time to arrive.
fn Pacer.adapt_if_due(edit self, now: Time, farthest: Distance) {
  round = @timed else return
  first = round.first_message_at else return
  if crossed_in_flight(first, now, farthest) { return }

  most = @duplicates.values().max() else 0
  @spread = @spread_after(most, first - round.began, round.distance)
  @duplicates = Map()
  @timed = none
}

// Returns the number for the message that this member is sending.
pub fn Pacer.note_sent(edit self, packet: Packet, now: Time) -> Attempt {
  edit record = @records.get_or_insert(packet, PacketRecord {})
  attempt = (record.latest?.attempt else 0) + 1
  record.latest = Opening { at: now, attempt }
  @break_silence(packet, now)
  attempt
}

pub fn Pacer.note_heard(
  edit self,
  packet: Packet,
  attempt: Attempt,
  now: Time,
  to_sender: Distance,
) {
  @break_silence(packet, now)

  // Time alone can't tell a duplicate from a retry, since members that are far from this one may be
  // near each other.
  edit record = @records.get_or_insert(packet, PacketRecord {})
  if record.latest is some(latest) and attempt <= latest.attempt {
    if record.has_had_round and crossed_in_flight(latest.at, now, to_sender) {
      @duplicates.get_or_insert(packet, 0) += 1
    }
  } else {
    record.latest = Opening { at: now, attempt }
  }
}

fn Pacer.break_silence(edit self, packet: Packet, now: Time) {
  if edit @timed is some(round) and round.packet == packet and round.first_message_at is none {
    round.first_message_at = now
  }
}

// The member has stopped waiting its turn. If nobody had spoken, the round says nothing about the
// spread, so it's no longer timed. Any duplicates that have been counted are kept for the next one.
pub fn Pacer.end_round(edit self, packet: Packet) {
  if @timed is some(round) and round.packet == packet and round.first_message_at is none {
    @timed = none
  }
}

// The spread that follows a timed round in which nobody spoke for as long as `silence`.
fn Pacer.spread_after(self, duplicates: Size, silence: Duration, distance: Distance) -> Spread {
  match @speaker {
    :source => @spread
    // A repair that came before this holder could have answered says nothing about its window.
    :holder if duplicates == 0 and silence < distance * @speaker.lead => @spread
    :holder | :asker => adapted(@spread, duplicates, was_slow: silence > distance * slow_distances)
  }
}

fn adapted(spread: Spread, duplicates: Size, was_slow: Bool) -> Spread {
  claim if duplicates > 0 { result > spread or result == max_spread }
  claim if duplicates == 0 { result < spread or result == min_spread }

  // No single round can throw the timers far off.
  claim spread / 2 <= result <= spread * 2

  if duplicates > 0 {
    growth = spread * min(duplicates, duplicates_to_double) / duplicates_to_double
    return min(spread + growth, max_spread)
  }

  max(if was_slow { spread / 2 } else { spread - spread / 8 }, min_spread)
}
