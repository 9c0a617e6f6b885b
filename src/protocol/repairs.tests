// With nothing measured, every distance is 100ms.
const unmeasured = Distances(1)

test "two requests get one answer, after one to two distances" (seed: u8) {
  var rng = random.new(seed), repairer = Repairer()
  expect repairer.offer(7, 2, 0s, unmeasured, edit rng)
  due = repairer.due(7) else panic("an answer is pending")
  expect 100ms <= due <= 200ms

  expect not repairer.offer(7, 3, 50ms, unmeasured, edit rng)
  expect not repairer.wake(7, due - 1us)
  expect repairer.wake(7, due)
  expect not repairer.wake(7, due)
}

test "a repair cancels the answer for that packet alone" {
  var rng = random.new(1), repairer = Repairer()
  for packet in [7, 8] { expect repairer.offer(packet, 2, 0s, unmeasured, edit rng) }

  expect repairer.stand_down(7, 50ms, 10ms)
  expect not repairer.stand_down(7, 60ms, 10ms)
  expect not repairer.wake(7, 1s)
  expect repairer.wake(8, 1s)
}

test "a request that crossed a repair is ignored, and a later one is answered" (was_own: Bool) {
  var rng = random.new(1), repairer = Repairer()
  expect repairer.offer(7, 2, 0s, unmeasured, edit rng)
  expect if was_own { repairer.wake(7, 200ms) } else { repairer.stand_down(7, 200ms, 10ms) }

  expect not repairer.offer(7, 3, 400ms, unmeasured, edit rng)
  expect repairer.offer(7, 3, 401ms, unmeasured, edit rng)
}
