import ./peers { after_measuring }

// With nothing measured, every distance is 100ms.
const unmeasured = Distances(1, [0])

fn missing_one(edit rng: Rng) -> Requester {
  var requester = Requester()
  requester.learn_of(1, 0s, unmeasured, edit rng)
  requester
}

fn Requester.first_due(self) -> Time { @due(1) else panic("packet 1 is missing") }

test "a gap is asked for after two to four distances, until it's filled" (seed: u8) {
  var rng = random.new(seed), requester = missing_one(edit rng)
  requester.receive(2)
  due = requester.first_due()
  expect 200ms <= due <= 400ms
  expect not requester.holds(1) and requester.holds(2) and not requester.holds(3)

  expect requester.wake(1, due - 1us, unmeasured, edit rng) is none
  expect requester.wake(1, due, unmeasured, edit rng) is not none

  requester.receive(1)
  expect requester.holds(1) and requester.wake(1, 1h, unmeasured, edit rng) is none
}

test "unanswered requests go on, at waits that double up to a limit" (seed: u8) {
  var rng = random.new(seed), requester = missing_one(edit rng)
  for factor in [2, 4, 8, 16, 32, 64, 64, 64, 64] {
    now = requester.first_due()
    expect requester.wake(1, now, unmeasured, edit rng) is not none
    expect 200ms * factor <= requester.first_due() - now <= 400ms * factor
  }
}

test "a request that's heard lengthens the wait, and its duplicates don't double it" (seed: u8) {
  var rng = random.new(seed), requester = missing_one(edit rng)
  requester.postpone(1, 1, 2, 50ms, unmeasured, edit rng)
  wait = requester.first_due() - 50ms
  expect 400ms <= wait <= 800ms

  for asker in 3..50 {
    requester.postpone(1, 1, asker, 201ms + asker * 1ms, unmeasured, edit rng)
  }

  expect requester.first_due() == 250ms + wait

  requester.postpone(1, 1, 2, 251ms, unmeasured, edit rng)
  expect 800ms <= requester.first_due() - 251ms <= 1600ms
}

test "a thousand rounds of a neighbor's requests don't pile up" (seed: u8) {
  var rng = random.new(seed), requester = missing_one(edit rng)
  for round in 0..=1000 {
    requester.postpone(1, 1, 2, round * 300ms, unmeasured, edit rng)
  }

  expect requester.first_due() - 300s <= 400ms * 64
}

// The source is neither the nearest member nor the farthest.
fn uneven() -> Distances { after_measuring([(0, 10ms), (2, 1ms), (3, 300ms)]) }

// The spread that a loss long afterward is timed with.
fn Requester.next_spread(edit self, edit rng: Rng) -> Int {
  @learn_of(@highest + 1, 1h, uneven(), edit rng)
  @pacer.spread
}

test "every wait goes by the distance to the source, whoever else is near or far" (seed: u8) {
  var rng = random.new(seed), requester = Requester()
  requester.learn_of(1, 0s, uneven(), edit rng)
  expect 20ms <= requester.first_due() <= 40ms

  expect requester.wake(1, 1s, uneven(), edit rng) is not none
  expect 40ms <= requester.first_due() - 1s <= 80ms

  requester.postpone(1, 1, each(2, 3), 2s, uneven(), edit rng)
  expect 80ms <= requester.first_due() - 2s <= 160ms
}

test "a request that crosses a member's own widens its window, and a later one doesn't" {
  (heard_at, spread) = each((42ms, 225), (42ms + 1us, 175))
  var rng = random.new(1), requester = Requester()
  requester.learn_of(1, 0s, uneven(), edit rng)
  expect requester.wake(1, 40ms, uneven(), edit rng) is not none
  requester.postpone(1, 1, 2, heard_at, uneven(), edit rng)
  expect requester.next_spread(edit rng) == spread
}

test "a packet that arrives before anyone asks doesn't stop the window from adapting" {
  var rng = random.new(1), requester = Requester()
  requester.learn_of(1, 0s, uneven(), edit rng)
  requester.receive(1)

  requester.learn_of(2, 1s, uneven(), edit rng)
  for asker in [2, 3] {
    requester.postpone(2, 1, asker, 1s + 5ms, uneven(), edit rng)
  }

  expect requester.next_spread(edit rng) == 225
}
