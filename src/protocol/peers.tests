// Puts other members at chosen distances from the one under test, which is member 1.
import ./distances { Distances }
import ./messages { Depth, Echo, NodeId, Packet, Status, Time, Zones }

// A status that shows its sender to be this far away, if it's heard now.
pub fn status_from(
  distance: Duration,
  now: Time,
  highest: Packet? = none,
  zones: Zones = [0],
) -> Status {
  echo = Echo { sent_at: now - distance * 2, heard_at: 5h }
  Status { sent_at: 5h, highest, echoes: [none, echo], zones }
}

pub fn after_measuring(peers: [(NodeId, Duration)]) -> Distances {
  var distances = Distances(1, [0])
  for (peer, distance) in peers { distances.hear(peer, status_from(distance, 0s), 0s) }
  distances
}

// With nothing measured, every distance is 100ms.
pub const unmeasured = Distances(1, [0])

// The source is 40ms away, so it's neither the nearest member, which is 2, nor the farthest, 3.
pub fn near_and_far() -> Distances { after_measuring([(0, 40ms), (2, 10ms), (3, 300ms)]) }

// The zones of `in_lab`. A message names a zone by its top, and a member finds it by its depth.
pub const campus_zone = 10
pub const lab_zone = 11
pub const campus_depth: Depth = 1
pub const lab_depth: Depth = 2

// Member 1 is in a lab on a campus. Its spans are 40ms for the whole group, 9ms and 3ms.
pub fn in_lab() -> Distances {
  var distances = Distances(1, [0, campus_zone, lab_zone])
  distances.hear(0, status_from(40ms, 0s), 0s)
  distances.hear(2, status_from(3ms, 0s, zones: [0, campus_zone, lab_zone]), 0s)
  distances.hear(3, status_from(9ms, 0s, zones: [0, campus_zone]), 0s)
  distances.hear(4, status_from(300ms, 0s), 0s)
  distances
}
