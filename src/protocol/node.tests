import ./adapting { PlainMember }
import ./peers { campus_zone, lab_zone, status_from }

fn receiver_with(packets: [Packet]) -> Node {
  var node = Node(1, [0], random.new(1))
  for packet in packets { _ = node.hear(0, :original(packet), 0s) }
  node
}

fn Node.steps(edit self, message: Message, now: Time) -> List<(Int, Step)> {
  @hear(2, message, now).map(reaction => (Int(reaction.packet), reaction.step))
}

test "a gap is noticed, asked for and filled" {
  var node = receiver_with([1])
  expect node.steps(:original(4), 0s) == [(2, :noticed), (3, :noticed), (4, :received)]
  expect node.wake(2, 1ms) is none
  expect node.wake(2, 400ms) == :request(2, 1, 0)
  expect node.steps(:repair(2, 1, 0), 500ms) == [(2, :received)]
  expect node.due(2) is none and node.due(3) is not none
}

test "another's request postpones a node's own, which is still sent if no repair comes" {
  var node = receiver_with([2])
  expect node.steps(:request(1, 1, 0), 100ms) == [(1, :postponed)]
  expect node.wake(1, 400ms) is none
  expect node.wake(1, 900ms) == :request(1, 2, 0)
}

test "a request reveals a packet that the node hadn't heard of" {
  var node = receiver_with([])
  expect node.steps(:request(2, 1, 0), 0s) == [(1, :noticed), (2, :noticed), (2, :postponed)]
}

test "each packet has its own limit, even one whose loss a request reveals" {
  var node = Node(1, [0], random.new(1), 50ms)
  _ = node.hear(0, :original(2), 0s)
  _ = node.hear(2, :request(4, 1, 0), 10ms)
  expect node.due(1) == 50ms and node.due(3) == 60ms and node.due(4) == 60ms

  expect node.wake(1, 50ms) == :request(1, 1, 0)
  _ = node.hear(2, :request(4, 2, 0), 55ms)
  expect node.due(1) == 100ms and node.due(3) == 60ms and node.due(4) == 105ms
}

test "a holder's wait to answer has no limit" {
  var node = Node(1, [0], random.new(1), 1ms)
  _ = node.hear(0, :original(1), 0s)
  _ = node.hear(2, :request(1, 1, 0), 0s)
  expect node.due(1) is some(due) and 100ms <= due <= 200ms
}

test "any holder answers, unless it hears the repair first" {
  var node = receiver_with([1, 2])
  expect node.steps(:request(1, 1, 0), 0s) == [(1, :offered)]
  expect node.steps(:request(2, 1, 0), 0s) == [(2, :offered)]
  expect node.steps(:repair(1, 1, 0), 50ms) == [(1, :canceled)]
  expect node.wake(1, 200ms) is none
  expect node.wake(2, 200ms) == :repair(2, 1, 0)
}

test "a status reveals a lost final packet, once" {
  var source = Node(0, [0], random.new(1)), node = receiver_with([1])
  expect source.publish() == 1
  expect source.publish() == 2
  expect node.steps(:status(source.status(1s)), 1s) == [(2, :noticed)]
  expect node.steps(:status(source.status(2s)), 2s) == []
}

test "a duplicate request widens the window, even if the repair overtook it" (is_overtaken: Bool) {
  var node = receiver_with([2])
  expect node.wake(1, 400ms) == :request(1, 1, 0)
  if is_overtaken { _ = node.hear(2, :repair(1, 1, 0), 410ms) }
  _ = node.hear(3, :request(1, 1, 0), 420ms)

  _ = node.hear(0, :original(4), 1h)
  expect node.requester.pacers[0].spread == 225
}

// The members that member 1 hears from, and how many of its zones each shares if it's in the lab.
table Peer   | id: NodeId | zones_shared: Size {
  off_campus | 0          | 1
  on_campus  | 3          | 2
  in_lab     | 2          | 3
}

// These are round numbers, so that ties occur. One that's repeated is drawn more often.
const pauses = [0ms, 0ms, 10ms, 10ms, 20ms, 40ms, 200ms]
const peer_distances = [5ms, 10ms, 20ms, 100ms]
const packet_offsets = [0, 1, 1, 2, 2, 2, 2, 2, 3, 4]

// A message that's been drawn. A status shows its sender to be at `distance`.
data Drawn { sender: NodeId, message: Message, distance: Duration }

// Draws any message that the node could hear, about a packet that's near the highest it knows of.
fn draw_message(node: Node, now: Time, edit rng: Rng) -> Drawn {
  peer = Peer.all[rng.below(Peer.all.size)]
  shared_zones = node.distances.zones.first_items(peer.zones_shared)
  zone = shared_zones[rng.below(shared_zones.size)]
  packet = max(node.highest() - 2, 1) + packet_offsets[rng.below(packet_offsets.size)]
  attempt = rng.between(1, 3)
  distance = peer_distances[rng.below(peer_distances.size)]
  message: Message = match rng.below(9) {
    0 => :original(packet)
    1..=3 => :repair(packet, attempt, zone)
    4..=7 => :request(packet, attempt, zone)
    else => :status(status_from(distance, now, packet, copy shared_zones))
  }

  Drawn { sender: peer.id, message, distance }
}

test "each zone's windows adapt as a plain version's do, whatever is heard and sent" (seed: u32) {
  // Member 1 is a receiver without zones, a receiver in the lab, or the source.
  zones: Zones = each([0], [0, campus_zone, lab_zone], [1])
  var node = Node(1, zones, random.new(seed), if each(false, true) { 60ms } else { none })
  var plain = PlainMember(1, zones), rng = random.new(seed), now = 0s
  for _ in 0..600 {
    now += pauses[rng.below(pauses.size)]
    for packet in 1..=node.highest() {
      if node.wake(packet, now) is some(sent) { expect sent == plain.send(packet, now) }
    }

    Drawn { sender, message, distance } = draw_message(node, now, edit rng)
    if message is :status(status) { plain.measure(sender, distance, status.zones) }
    plain.hear(sender, message, node.hear(sender, message, now), now)

    expect node.requester.pacers.map(pacer => Int(pacer.spread)) == plain.request_spreads()
    expect node.repairer.pacers.map(pacer => Int(pacer.spread)) == plain.repair_spreads()
  }
}
