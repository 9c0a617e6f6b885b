const on_first_link = Rule { line_number: 1, from: 0, to: 1 }

fn repair(packet: Packet) -> Label { Label { kind: :repair, packet } }

test "a rule drops only its kind, its packets and its direction" {
  rule = Rule { ..on_first_link, kind: :repair, packets: PacketRange { first: 2, last: 3 } }
  var losses = Losses([rule])

  expect not losses.drops(repair(each(1, 4)), 0, 1, 0s)
  expect not losses.drops(repair(2), 1, 0, 0s)
  expect not losses.drops(Label { kind: :request, packet: 2 }, 0, 1, 0s)
  expect losses.idle_lines() == [1]

  expect losses.drops(repair(each(2, 3)), 0, 1, 0s)
  expect losses.idle_lines() == []
}

test "a count is kept for each packet, and the counts of two rules add up" {
  var losses = Losses([Rule { ..on_first_link, extent: :times(2) }, on_first_link])
  for packet in 1..=2 {
    for is_lost in [true, true, true, false] {
      expect losses.drops(repair(packet), 0, 1, 0s) == is_lost
    }
  }
}

test "an outage includes its start and not its end" {
  var losses = Losses([Rule { ..on_first_link, extent: :during(1s, 2s) }])
  for (at, is_lost) in [(999ms, false), (1s, true), (1999ms, true), (2s, false)] {
    expect losses.drops(Label { kind: :status }, 0, 1, at) == is_lost
  }
}

test "a rule for some packets never drops a status, though one for all messages does" {
  for_packets = Rule { ..on_first_link, packets: PacketRange { first: 1, last: 9 } }
  var losses = Losses([for_packets, Rule { ..on_first_link, line_number: 2 }])
  expect losses.drops(Label { kind: :status }, 0, 1, 0s)
  expect losses.idle_lines() == [1]
}

test "idle lines are listed in order, whatever links they're about" {
  backward = Rule { line_number: 2, from: 1, to: 0 }
  losses = Losses([on_first_link, backward, Rule { ..on_first_link, line_number: 3 }])
  expect losses.idle_lines() == [1, 2, 3]
}
