import ./peers { after_measuring }

// With nothing measured, every distance is 100ms.
const unmeasured = Distances(1, [0])

test "two requests get one answer, after one to two distances" (seed: u8) {
  var rng = random.new(seed), repairer = Repairer()
  expect repairer.offer(7, 2, 0s, unmeasured, edit rng)
  due = repairer.due(7) else panic("an answer is pending")
  expect 100ms <= due <= 200ms

  expect not repairer.offer(7, 3, 50ms, unmeasured, edit rng)
  expect repairer.wake(7, due - 1us) is none
  expect repairer.wake(7, due) is not none
  expect repairer.wake(7, due) is none
}

test "a repair cancels the answer for that packet alone" {
  var rng = random.new(1), repairer = Repairer()
  for packet in [7, 8] { expect repairer.offer(packet, 2, 0s, unmeasured, edit rng) }

  expect repairer.stand_down(7, 1, 50ms, 10ms)
  expect not repairer.stand_down(7, 1, 60ms, 10ms)
  expect repairer.wake(7, 1s) is none
  expect repairer.wake(8, 1s) is not none
}

test "a request that crossed a repair is ignored, and a later one is answered" (was_own: Bool) {
  var rng = random.new(1), repairer = Repairer()
  expect repairer.offer(7, 2, 0s, unmeasured, edit rng)
  expect if was_own {
    repairer.wake(7, 200ms) is not none
  } else {
    repairer.stand_down(7, 1, 200ms, 10ms)
  }

  expect not repairer.offer(7, 3, 400ms, unmeasured, edit rng)
  expect repairer.offer(7, 3, 401ms, unmeasured, edit rng)
}

fn uneven() -> Distances { after_measuring([(0, 40ms), (2, 10ms), (3, 300ms)]) }

test "an answer's wait goes by the distance to the asker" (seed: u8) {
  (asker, distance) = each((2, 10ms), (3, 300ms))
  var rng = random.new(seed), repairer = Repairer()
  expect repairer.offer(7, asker, 0s, uneven(), edit rng)
  expect repairer.due(7) is some(due) and distance <= due <= distance * 2
}

test "a repair that crosses a member's own widens its window, and a later one doesn't" {
  (heard_at, spread) = each((100ms, 112), (100ms + 1us, 100))
  var rng = random.new(1), repairer = Repairer()
  expect repairer.offer(7, 2, 0s, uneven(), edit rng)
  expect repairer.wake(7, 20ms) is not none
  expect not repairer.stand_down(7, 1, heard_at, 40ms)

  expect repairer.offer(8, 2, 1h, uneven(), edit rng)
  expect repairer.pacer.spread == spread
}
