// One member's estimates of how far away the others are, from the timestamps in status messages.
import ./messages { Depth, Echo, NodeId, Status, Time, Zone, Zones, whole_group }

// The time that a message takes to go one way.
pub type Distance = Duration where it > 0s

// Stands in for the distance to a member until a status has gone there and back.
pub const first_guess: Distance = 100ms

pub type Distances {
  own_id: NodeId,
  pub readonly zones: Zones,
  pub readonly echoes: List<Echo?> = [],
  measured: List<Distance?> = [],
  longest: List<Distance?>,  // In each zone, by depth.
}
  claim @longest.size == @zones.size

  // Nobody who has been measured is beyond the farthest, so waiting for that one waits for all.
  claim every entry in @measured {
    if entry is some(distance) {
      @longest[whole_group] is some(longest) and distance <= longest
    }
  }

pub fn Distances.new(own_id: NodeId, zones: Zones) -> Distances {
  claim result.zones == zones and every peer: NodeId { result.to(peer) == 100ms }
  claim every depth in 0..zones.size { result.farthest(depth) == 100ms }

  Distances { own_id, zones, longest: List.filled(zones.size, none) }
}

// Whether this member is the source, after which the whole group's zone is named.
pub fn Distances.is_source(self) -> Bool { @own_id == @zones[whole_group] }

pub fn Distances.depth_of(self, zone: Zone) -> Depth {
  claim result < @zones.size and @zones[result] == zone

  @zones.find(zone) else panic("a message never leaves its zone")
}

pub fn Distances.to(self, peer: NodeId) -> Distance {
  if peer < @measured.size and @measured[peer] is some(distance) { distance } else { first_guess }
}

// The distance to the farthest member of a zone, among those that have been measured.
pub fn Distances.farthest(self, depth: Depth) -> Distance {
  require depth < @zones.size

  claim if depth == whole_group {
    every entry in @measured { (entry else result) <= result }
  }

  claim result == (@longest[depth] else 100ms)

  @longest[depth] else first_guess
}

// What a request to a zone is timed by. The whole group's is the distance to the source.
pub fn Distances.span(self, depth: Depth) -> Distance {
  require depth < @zones.size

  claim if depth == whole_group { result == @to(@zones[0]) }
  claim if depth != whole_group { result == (@longest[depth] else 100ms) }

  if depth == whole_group { @to(@zones[whole_group]) } else { @farthest(depth) }
}

pub fn Distances.hear(edit self, peer: NodeId, status: Status, now: Time) {
  claim @has_heard(old self, peer, status, now)

  @echoes.grow_to(peer + 1, none)
  @echoes[peer] = Echo { sent_at: status.sent_at, heard_at: now }

  if @own_id < status.echoes.size and status.echoes[@own_id] is some(echo) {
    distance = measure(echo, status.sent_at, now) else return
    @measured.grow_to(peer + 1, none)
    @measured[peer] = distance
    for depth, zone in @zones {
      if depth == whole_group or status.zones.get(depth) == zone {
        @longest[depth] = max(@longest[depth] else distance, distance)
      }
    }
  }
}

// Whether this is `before` after one more status. The peer's timestamp is kept to be echoed, an
// echo of this member's own gives the peer's distance, which counts in just the zones that they
// share, and nothing changes for anyone else.
pub spec fn Distances.has_heard(
  self,
  before: Distances,
  peer: NodeId,
  status: Status,
  now: Time,
) -> Bool {
  found = if echo_of(status.echoes, before.own_id) is some(echo) {
    measure(echo, status.sent_at, now)
  } else {
    none
  }

  @own_id == before.own_id
    and @zones == before.zones
    and echo_of(@echoes, peer) == Echo { sent_at: status.sent_at, heard_at: now }
    and @to(peer) == (found else before.to(peer))
    and (every depth in 0..@zones.size {
      was = before.longest[depth]
      is_shared = depth == whole_group or status.zones.get(depth) == @zones[depth]
      @longest[depth] == if is_shared and found is some(new) { max(was else new, new) } else { was }
    })
    and every other: NodeId {
      if other != peer {
        @to(other) == before.to(other) and echo_of(@echoes, other) == echo_of(before.echoes, other)
      }
    }
}

spec fn echo_of(echoes: [Echo?], member: NodeId) -> Echo? {
  if member < echoes.size { echoes[member] } else { none }
}

// Half of the round trip, less the time for which the peer kept the echo. Each subtraction is of
// two readings of the same clock. Returns none if the timestamps are impossible.
fn measure(echo: Echo, returned_at: Time, now: Time) -> Distance? {
  Distance.of(((now - echo.sent_at) - (returned_at - echo.heard_at)) / 2)
}

// On a path that's as long in both directions, the estimate is exact, whatever the peer's clock
// reads and however long it keeps the echo.
pub proof fn measure_is_exact(echo: Echo, distance: Distance, kept: Duration) {
  require echo.sent_at.abs() <= messages.end_of_time, echo.heard_at.abs() <= messages.end_of_time
  require distance <= messages.end_of_time, 0s <= kept <= messages.end_of_time

  claim measure(echo, echo.heard_at + kept, echo.sent_at + distance + kept + distance) == distance
}

// Whether a message that arrives now may have left before its sender heard what this member sent or
// heard at `earlier`. If this member only heard that, the sender may have heard it much sooner.
pub fn crossed_in_flight(earlier: Time, now: Time, to_sender: Distance) -> Bool {
  now - earlier <= to_sender * 2
}
