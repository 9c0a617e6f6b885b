fn receiver_with(packets: [Packet]) -> Node {
  var node = Node(1, 0, random.new(1))
  for packet in packets { _ = node.hear(0, :original(packet), 0s) }
  node
}

fn Node.steps(edit self, message: Message, now: Time) -> List<(Int, Step)> {
  @hear(2, message, now).map(reaction => (Int(reaction.packet), reaction.step))
}

test "a gap is noticed, asked for and filled" {
  var node = receiver_with([1])
  expect node.steps(:original(4), 0s) == [(2, :noticed), (3, :noticed), (4, :received)]
  expect node.wake(2, 1ms) is none
  expect node.wake(2, 400ms) == :request(2)
  expect node.steps(:repair(2), 500ms) == [(2, :received)]
  expect node.due(2) is none and node.due(3) is not none
}

test "another's request postpones a node's own, which is still sent if no repair comes" {
  var node = receiver_with([2])
  expect node.steps(:request(1), 100ms) == [(1, :postponed)]
  expect node.wake(1, 400ms) is none
  expect node.wake(1, 900ms) == :request(1)
}

test "a request reveals a packet that the node hadn't heard of" {
  var node = receiver_with([])
  expect node.steps(:request(2), 0s) == [(1, :noticed), (2, :noticed), (2, :postponed)]
}

test "any holder answers, unless it hears the repair first" {
  var node = receiver_with([1, 2])
  expect node.steps(:request(1), 0s) == [(1, :offered)]
  expect node.steps(:request(2), 0s) == [(2, :offered)]
  expect node.steps(:repair(1), 50ms) == [(1, :canceled)]
  expect node.wake(1, 200ms) is none
  expect node.wake(2, 200ms) == :repair(2)
}

test "a status reveals a lost final packet, once" {
  var source = Node(0, 0, random.new(1)), node = receiver_with([1])
  expect source.publish() == 1
  expect source.publish() == 2
  expect node.steps(:status(source.status(1s)), 1s) == [(2, :noticed)]
  expect node.steps(:status(source.status(2s)), 2s) == []
}

test "a duplicate request widens the window, even if the repair overtook it" (is_overtaken: Bool) {
  var node = receiver_with([2])
  expect node.wake(1, 400ms) == :request(1)
  if is_overtaken { _ = node.hear(2, :repair(1), 410ms) }
  _ = node.hear(3, :request(1), 420ms)

  _ = node.hear(0, :original(4), 1h)
  expect node.requester.pacer.spread == 225
}
