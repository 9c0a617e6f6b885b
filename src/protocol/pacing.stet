// Randomized waits that grow with distance, and adapt to the duplicates that they let through.
// For each of its zones, a member has one Pacer for its requests and another for its repairs.
import random { Rng }
import ./distances { Distance, crossed_in_flight }
import ./messages { Attempt, Packet, Time }

// The width of the window that a wait is drawn from, as a percentage of the distance.
pub type Spread = Int where min_spread <= it <= max_spread
const min_spread = 100
const max_spread = 100_000  // Wide enough to separate a thousand members at the same distance.

// The part of a wait that isn't random, in distances. It's what lets nearer members go first.
pub type Lead = Int where 1 <= it <= 2

// Whose waits a Pacer times. Until the spread adapts, a request waits from 2 to 4 distances, and an
// answer from 1 to 2.
pub table Speaker | lead: Lead | first_spread: Spread {
  asker           | 2          | 200
  holder          | 1          | 100
  source          | 1          | 100
}

const duplicates_to_double = 8
const slow_distances = 8  // A round is slow if nobody has spoken after this many distances.

pub type Pacer {
  pub readonly speaker: Speaker,
  pub readonly spread: Spread,
  trial: Trial? = none,
  exchanges: Map<Packet, Exchange> = Map(),
  duplicates: Map<Packet, Size> = Map(),  // Those counted since the spread last adapted.
}
  // The source's answers never adapt, since it may be the only holder, and the duplicates among
  // other holders mustn't delay it then.
  claim if @speaker is :source { @spread == @speaker.first_spread }

  // No duplicate is forgotten before it has widened the window, and it can't narrow meanwhile.
  claim every method {
    every packet: Packet {
      if (old self).counted(packet) > 0 and @speaker is not :source {
        (@spread == old @spread and @counted(packet) >= (old self).counted(packet))
          or @spread > old @spread
          or @spread == max_spread
      }
    }
  }

// The round that decides when the spread adapts, and whether it was slow. There's one at a time, or
// else a burst of losses, all timed with the same spread, would correct it many times over.
type Trial {
  packet: Packet,
  began: Time,
  distance: Distance,
  first: Time? = none,  // When this member sent or heard the round's first message.
}

// What's remembered of each packet, whether or not it's on trial.
type Exchange {
  latest: Opening? = none,
  has_begun: Bool = false,  // Whether this member has ever begun a round for it.
}

// A message with a higher attempt than any that this member had sent or heard for its packet.
type Opening { at: Time, attempt: Attempt }

pub fn Pacer.new(speaker: Speaker) -> Pacer { Pacer { speaker, spread: speaker.first_spread } }

// The packet on trial, if nobody has spoken in its round yet. No other trial begins meanwhile.
pub spec fn Pacer.waiting_on(self) -> Packet? {
  if @trial is some(trial) and trial.first is none { trial.packet } else { none }
}

// Whether the trial's round could still bring a duplicate.
pub spec fn Pacer.is_busy(self, now: Time, farthest: Distance) -> Bool {
  @trial is some(trial)
    and if trial.first is some(first) { now - first <= farthest * 2 } else { true }
}

// The duplicates that a packet has drawn since the spread last adapted.
spec fn Pacer.counted(self, packet: Packet) -> Int { @duplicates.get(packet) else 0 }

// The longest wait that can be drawn.
pub spec fn Pacer.longest(self, distance: Distance) -> Duration {
  distance * @speaker.lead + distance * @spread / 100
}

pub fn Pacer.draw(self, distance: Distance, edit rng: Rng) -> Duration {
  claim result > 0s
  claim distance * @speaker.lead <= result <= @longest(distance)

  width = distance * @spread / 100
  distance * @speaker.lead + rng.between(0, width.micros()) * 1us
}

// Call this before the first wait for a packet is drawn. Once the last trial's duplicates have had
// time to arrive, it adapts the spread to them, and makes this packet's round the next trial.
pub fn Pacer.begin_round(
  edit self,
  packet: Packet,
  now: Time,
  distance: Distance,
  farthest: Distance,
) {
  // A burst of losses corrects the spread once.
  claim if (old self).is_busy(now, farthest) {
    self == Pacer { ..old self, exchanges: @exchanges }
  } else {
    @waiting_on() == packet
  }

  // Even in a burst the round is remembered, and nothing else changes about any packet.
  claim every other: Packet {
    was = (old @exchanges).get(other)
    @exchanges.get(other)
      == if other == packet { Exchange { ..(was else Exchange {}), has_begun: true } } else { was }
  }

  // Once a trial is over, any packet's duplicate widens the window, and the count starts afresh.
  claim every other: Packet {
    if old @trial is not none
        and not (old self).is_busy(now, farthest)
        and @speaker is not :source {
      @counted(other) == 0
        and ((old self).counted(other) == 0 or @spread > old @spread or @spread == max_spread)
    }
  }

  @exchanges.get_or_insert(packet, Exchange {}).has_begun = true
  if @trial is some(trial) {
    first = trial.first else return
    if crossed_in_flight(first, now, farthest) { return }

    most = @duplicates.values().max() else 0
    @spread = @spread_after(most, first - trial.began, trial.distance)
    @duplicates = Map()
  }

  @trial = Trial { packet, began: now, distance }
}

// Returns the number for the message that this member is sending.
pub fn Pacer.note_sent(edit self, packet: Packet, now: Time) -> Attempt {
  edit exchange = @exchanges.get_or_insert(packet, Exchange {})
  attempt = (exchange.latest?.attempt else 0) + 1
  exchange.latest = Opening { at: now, attempt }
  @break_silence(packet, now)
  attempt
}

pub fn Pacer.note_heard(
  edit self,
  packet: Packet,
  attempt: Attempt,
  now: Time,
  to_sender: Distance,
) {
  @break_silence(packet, now)

  // Time alone can't tell a duplicate from a retry, since members that are far from this one may be
  // near each other.
  edit exchange = @exchanges.get_or_insert(packet, Exchange {})
  if exchange.latest is some(latest) and attempt <= latest.attempt {
    if exchange.has_begun and crossed_in_flight(latest.at, now, to_sender) {
      @duplicates.get_or_insert(packet, 0) += 1
    }
  } else {
    exchange.latest = Opening { at: now, attempt }
  }
}

fn Pacer.break_silence(edit self, packet: Packet, now: Time) {
  if edit @trial is some(trial) and trial.packet == packet and trial.first is none {
    trial.first = now
  }
}

// A trial that ended before anyone spoke says nothing about the spread. Any duplicates that have
// been counted are kept for the next one.
pub fn Pacer.end_round(edit self, packet: Packet) {
  if @trial is some(trial) and trial.packet == packet and trial.first is none { @trial = none }
}

// The spread that follows a trial in which nobody spoke for as long as `silence`.
fn Pacer.spread_after(self, duplicates: Size, silence: Duration, distance: Distance) -> Spread {
  match @speaker {
    :source => @spread
    // A repair that came before this holder could have answered says nothing about its window.
    :holder if duplicates == 0 and silence < distance * @speaker.lead => @spread
    :holder | :asker => adapted(@spread, duplicates, was_slow: silence > distance * slow_distances)
  }
}

fn adapted(spread: Spread, duplicates: Size, was_slow: Bool) -> Spread {
  claim if duplicates > 0 { result > spread or result == max_spread }
  claim if duplicates == 0 { result < spread or result == min_spread }

  // No single round can throw the timers far off.
  claim spread / 2 <= result <= spread * 2

  if duplicates > 0 {
    growth = spread * min(duplicates, duplicates_to_double) / duplicates_to_double
    return min(spread + growth, max_spread)
  }

  max(if was_slow { spread / 2 } else { spread - spread / 8 }, min_spread)
}
