import ./messages { whole_group }
import ./peers { campus_depth, in_lab, lab_depth, near_and_far, unmeasured }

test "two requests get one answer, after one to two distances" (seed: u8) {
  var rng = random.new(seed), repairer = Repairer(1, :holder)
  expect repairer.offer(7, whole_group, 2, 0s, unmeasured, edit rng)
  due = repairer.due(7) else panic("an answer is pending")
  expect 100ms <= due <= 200ms

  expect not repairer.offer(7, whole_group, 3, 50ms, unmeasured, edit rng)
  expect repairer.wake(7, due - 1us) is none
  expect repairer.wake(7, due) is not none
  expect repairer.wake(7, due) is none
}

test "a repair cancels the answer for that packet alone" {
  var rng = random.new(1), repairer = Repairer(1, :holder)
  for packet in [7, 8] {
    expect repairer.offer(packet, whole_group, 2, 0s, unmeasured, edit rng)
  }

  expect repairer.stand_down(7, 1, whole_group, 50ms, 10ms)
  expect not repairer.stand_down(7, 1, whole_group, 60ms, 10ms)
  expect repairer.wake(7, 1s) is none
  expect repairer.wake(8, 1s) is not none
}

test "a request that crossed a repair is ignored, and a later one is answered" (was_own: Bool) {
  var rng = random.new(1), repairer = Repairer(1, :holder)
  expect repairer.offer(7, whole_group, 2, 0s, unmeasured, edit rng)
  expect if was_own {
    repairer.wake(7, 200ms) is not none
  } else {
    repairer.stand_down(7, 1, whole_group, 200ms, 10ms)
  }

  expect not repairer.offer(7, whole_group, 3, 400ms, unmeasured, edit rng)
  expect repairer.offer(7, whole_group, 3, 401ms, unmeasured, edit rng)
}

test "an answer's wait goes by the distance to the asker" (seed: u8) {
  (asker, distance) = each((2, 10ms), (3, 300ms))
  var rng = random.new(seed), repairer = Repairer(1, :holder)
  expect repairer.offer(7, whole_group, asker, 0s, near_and_far(), edit rng)
  expect repairer.due(7) is some(due) and distance <= due <= distance * 2
}

test "a repair that crosses a member's own widens its window, and a later one doesn't" {
  (heard_at, spread) = each((100ms, 112), (100ms + 1us, 100))
  var rng = random.new(1), repairer = Repairer(1, :holder)
  expect repairer.offer(7, whole_group, 2, 0s, near_and_far(), edit rng)
  expect repairer.wake(7, 20ms) is not none
  expect not repairer.stand_down(7, 1, whole_group, heard_at, 40ms)

  expect repairer.offer(8, whole_group, 2, 1h, near_and_far(), edit rng)
  expect repairer.pacers[whole_group].spread == spread
}

test "a lone repair only narrows the window of a holder that could have answered by then" {
  (heard_after, repairs, spread) = each((10ms - 1us, 1, 200), (10ms, 1, 175), (1ms, 2, 225))
  var rng = random.new(1), repairer = Repairer(1, :holder)
  for (packet, count) in [(7, 9), (8, repairs), (9, 0)] {
    expect repairer.offer(packet, whole_group, 2, packet * 1s, near_and_far(), edit rng)
    for _ in 0..count {
      _ = repairer.stand_down(packet, 1, whole_group, packet * 1s + heard_after, 40ms)
    }
  }

  expect repairer.pacers[whole_group].spread == spread
}

test "an answer goes to the zone that was asked first, at its own time" (seed: u8) {
  (first, second) =
    each((lab_depth, whole_group), (whole_group, lab_depth), (campus_depth, campus_depth))
  var rng = random.new(seed), repairer = Repairer(3, :holder)
  expect repairer.offer(7, first, 2, 0s, in_lab(), edit rng)
  due = repairer.due(7) else panic("an answer is pending")
  expect 3ms <= due <= 6ms

  expect not repairer.offer(7, second, 2, 1ms, in_lab(), edit rng)
  expect repairer.wake(7, due - 1us) is none
  expect repairer.wake(7, due) == (1, first)
}

test "a repair to any zone cancels an answer, and excuses the holder for a round trip" {
  (asked, repaired) =
    (each(whole_group, campus_depth, lab_depth), each(whole_group, campus_depth, lab_depth))
  var rng = random.new(1), repairer = Repairer(3, :holder)
  expect repairer.offer(7, asked, 2, 0s, in_lab(), edit rng)
  expect repairer.stand_down(7, 1, repaired, 1ms, 3ms) and repairer.due(7) is none
  expect not repairer.offer(7, asked, 2, 7ms, in_lab(), edit rng)
  expect repairer.offer(7, asked, 2, 7ms + 1us, in_lab(), edit rng)
}

test "an answer that another zone's repair cancels doesn't stop its own zone from adapting" {
  var rng = random.new(1), repairer = Repairer(3, :holder)
  expect repairer.offer(7, lab_depth, 2, 0s, in_lab(), edit rng)
  expect repairer.stand_down(7, 1, campus_depth, 1ms, 9ms)

  // One duplicate in the lab, and two messages on the campus that are none of its business.
  expect repairer.offer(8, lab_depth, 2, 1s, in_lab(), edit rng)
  for depth in [lab_depth, campus_depth, lab_depth, campus_depth] {
    _ = repairer.stand_down(8, 1, depth, 1001ms, 3ms)
  }

  // The lab's round is over after a round trip to its own farthest member.
  expect repairer.offer(9, lab_depth, 2, 1008ms, in_lab(), edit rng)
  expect repairer.pacers.map(pacer => Int(pacer.spread)) == [100, 100, 112]
}
