import ./adapting { PlainWindow }
import ./peers { status_from }

fn receiver_with(packets: [Packet]) -> Node {
  var node = Node(1, [0], random.new(1))
  for packet in packets { _ = node.hear(0, :original(packet), 0s) }
  node
}

fn Node.steps(edit self, message: Message, now: Time) -> List<(Int, Step)> {
  @hear(2, message, now).map(reaction => (Int(reaction.packet), reaction.step))
}

test "a gap is noticed, asked for and filled" {
  var node = receiver_with([1])
  expect node.steps(:original(4), 0s) == [(2, :noticed), (3, :noticed), (4, :received)]
  expect node.wake(2, 1ms) is none
  expect node.wake(2, 400ms) == :request(2, 1, 0)
  expect node.steps(:repair(2, 1, 0), 500ms) == [(2, :received)]
  expect node.due(2) is none and node.due(3) is not none
}

test "another's request postpones a node's own, which is still sent if no repair comes" {
  var node = receiver_with([2])
  expect node.steps(:request(1, 1, 0), 100ms) == [(1, :postponed)]
  expect node.wake(1, 400ms) is none
  expect node.wake(1, 900ms) == :request(1, 2, 0)
}

test "a request reveals a packet that the node hadn't heard of" {
  var node = receiver_with([])
  expect node.steps(:request(2, 1, 0), 0s) == [(1, :noticed), (2, :noticed), (2, :postponed)]
}

test "each packet has its own limit, even one whose loss a request reveals" {
  var node = Node(1, [0], random.new(1), 50ms)
  _ = node.hear(0, :original(2), 0s)
  _ = node.hear(2, :request(4, 1, 0), 10ms)
  expect node.due(1) == 50ms and node.due(3) == 60ms and node.due(4) == 60ms

  expect node.wake(1, 50ms) == :request(1, 1, 0)
  _ = node.hear(2, :request(4, 2, 0), 55ms)
  expect node.due(1) == 100ms and node.due(3) == 60ms and node.due(4) == 105ms
}

test "a holder's wait to answer has no limit" {
  var node = Node(1, [0], random.new(1), 1ms)
  _ = node.hear(0, :original(1), 0s)
  _ = node.hear(2, :request(1, 1, 0), 0s)
  expect node.due(1) is some(due) and 100ms <= due <= 200ms
}

test "any holder answers, unless it hears the repair first" {
  var node = receiver_with([1, 2])
  expect node.steps(:request(1, 1, 0), 0s) == [(1, :offered)]
  expect node.steps(:request(2, 1, 0), 0s) == [(2, :offered)]
  expect node.steps(:repair(1, 1, 0), 50ms) == [(1, :canceled)]
  expect node.wake(1, 200ms) is none
  expect node.wake(2, 200ms) == :repair(2, 1, 0)
}

test "a status reveals a lost final packet, once" {
  var source = Node(0, [0], random.new(1)), node = receiver_with([1])
  expect source.publish() == 1
  expect source.publish() == 2
  expect node.steps(:status(source.status(1s)), 1s) == [(2, :noticed)]
  expect node.steps(:status(source.status(2s)), 2s) == []
}

test "a duplicate request widens the window, even if the repair overtook it" (is_overtaken: Bool) {
  var node = receiver_with([2])
  expect node.wake(1, 400ms) == :request(1, 1, 0)
  if is_overtaken { _ = node.hear(2, :repair(1, 1, 0), 410ms) }
  _ = node.hear(3, :request(1, 1, 0), 420ms)

  _ = node.hear(0, :original(4), 1h)
  expect node.requester.pacers[0].spread == 225
}

// Member 1 hears from members 0, 2 and 3. Times and distances are round numbers, so that ties
// occur. If there are zones, member 2 shares both of them, and member 3 the outer one. If the
// whole group is zone 1, then member 1 is the source.
test "each zone's windows adapt as a plain version's do, whatever is heard and sent" (seed: u32) {
  zones: List<Size> = each([0], [0, 10, 11], [1])
  smallest = zones.size - 1
  var rng = random.new(seed), zone_rng = random.stream(seed, 1)
  var node = Node(1, zones, random.new(seed), if each(false, true) { 60ms } else { none })
  var requests = List.filled(zones.size, PlainWindow(:asker))
  var repairs = List.filled(zones.size, PlainWindow(if zones == [1] { :source } else { :holder }))
  var now = 0s, distances = [100ms; 4], longest = List<Duration?>.filled(zones.size, none)

  // The zone of each packet's timer.
  var depths = Map<Packet, Int>()
  for _ in 0..600 {
    now += [0ms, 0ms, 10ms, 10ms, 20ms, 40ms, 200ms][rng.below(7)]
    for known in 1..=node.highest() {
      sent = node.wake(known, now) else continue
      :request(_, attempt, zone) | :repair(_, attempt, zone) =
        sent else panic("a timer sends one of those")
      depth = depths[known]
      edit window = if sent is :request(_, _, _) { requests[depth] } else { repairs[depth] }
      expect zone == zones[depth] and attempt == window.next_attempt(known)
      window.note(known, attempt, now, none)
      if sent is :request(_, _, _) and depth > 0 {
        depths[known] = join(edit requests, depth - 1, known, now, distances[zones[0]], longest)
      }
    }

    sender = [0, 2, 3][rng.below(3)]
    shared = min([1, 0, 3, 2][sender], zones.size)
    depth = zone_rng.below(shared)
    packet = max(node.highest() - 2, 1) + [0, 1, 1, 2, 2, 2, 2, 2, 3, 4][rng.below(10)]
    attempt = rng.between(1, 3)
    message: Message = match rng.below(9) {
      0 => :original(packet)
      1..=3 => :repair(packet, attempt, zones[depth])
      4..=7 => :request(packet, attempt, zones[depth])
      else => {
        distances[sender] = [5ms, 10ms, 20ms, 100ms][rng.below(4)]
        for at in 0..shared { longest[at] = max(longest[at] else 0s, distances[sender]) }
        :status(status_from(distances[sender], now, packet, copy zones[..shared]))
      }
    }

    var has_canceled = false
    for reaction in node.hear(sender, message, now) {
      match reaction.step {
        :noticed => {
          missed = reaction.packet
          depths[missed] = join(edit requests, smallest, missed, now, distances[zones[0]], longest)
        }
        :received => for edit window in requests { window.end(reaction.packet) }
        :offered => {
          repairs[depth].begin(packet, now, distances[sender], longest[depth] else 100ms)
          depths[packet] = depth
        }
        :postponed => if depth < depths[packet] {
          requests[depths[packet]].end(packet)
          depths[packet] = join(edit requests, depth, packet, now, distances[zones[0]], longest)
        }
        :canceled => has_canceled = true
      }
    }

    if message is :request(_, _, _) {
      requests[depth].note(packet, attempt, now, distances[sender])
      if not node.holds(packet) and depths[packet] == depth and depth > 0 {
        depths[packet] = join(edit requests, depth - 1, packet, now, distances[zones[0]], longest)
      }
    }

    if message is :repair(_, _, _) { repairs[depth].note(packet, attempt, now, distances[sender]) }
    if has_canceled { repairs[depths[packet]].end(packet) }
    expect node.requester.pacers.map(pacer => Int(pacer.spread)) == requests.map(one => one.spread)
    expect node.repairer.pacers.map(pacer => Int(pacer.spread)) == repairs.map(one => one.spread)
  }
}

// Begins a zone's round of requests, and returns its depth.
fn join(
  edit windows: List<PlainWindow>,
  depth: Int,
  packet: Packet,
  now: Time,
  to_source: Duration,
  longest: [Duration?],
) -> Int {
  farthest = longest[depth] else 100ms
  windows[depth].begin(packet, now, if depth == 0 { to_source } else { farthest }, farthest)
  depth
}
