// Puts other members at chosen distances from the one under test, which is member 1.
import ./distances { Distances }
import ./messages { Echo, NodeId, Packet, Status, Time }

// A status that shows its sender to be this far away, if it's heard now.
pub fn status_from(distance: Duration, now: Time, highest: Packet? = none) -> Status {
  echo = Echo { sent_at: now - distance * 2, heard_at: 5h }
  Status { sent_at: 5h, highest, echoes: [none, echo] }
}

pub fn after_measuring(peers: [(NodeId, Duration)]) -> Distances {
  var distances = Distances(1)
  for (peer, distance) in peers { distances.hear(peer, status_from(distance, 0s), 0s) }
  distances
}
