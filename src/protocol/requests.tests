import ./peers { campus_depth, in_lab, lab_depth, near_and_far, unmeasured }

// A member that noticed at 0s that packet 1 is missing.
fn missing_first(distances: Distances, edit rng: Rng, limit: AskLimit? = none) -> Requester {
  var requester = Requester(distances.zones.size, limit)
  requester.learn_of(1, 0s, distances, edit rng)
  requester
}

// Another member's first attempt at a packet.
fn request_from(asker: NodeId, depth: Depth = whole_group, packet: Packet = 1) -> Request {
  Request { packet, attempt: 1, depth, asker }
}

fn Requester.first_due(self) -> Time { @due(1) else panic("packet 1 is missing") }

test "a gap is asked for after two to four distances, until it's filled" (seed: u8) {
  var rng = random.new(seed), requester = missing_first(unmeasured, edit rng)
  requester.receive(2)
  due = requester.first_due()
  expect 200ms <= due <= 400ms
  expect not requester.holds(1) and requester.holds(2) and not requester.holds(3)

  expect requester.wake(1, due - 1us, unmeasured, edit rng) is none
  expect requester.wake(1, due, unmeasured, edit rng) is not none

  requester.receive(1)
  expect requester.holds(1) and requester.wake(1, 1h, unmeasured, edit rng) is none
}

test "unanswered requests go on, at waits that double up to a limit" (seed: u8) {
  var rng = random.new(seed), requester = missing_first(unmeasured, edit rng)
  for factor in [2, 4, 8, 16, 32, 64, 64, 64, 64] {
    now = requester.first_due()
    expect requester.wake(1, now, unmeasured, edit rng) is not none
    expect 200ms * factor <= requester.first_due() - now <= 400ms * factor
  }
}

test "a request that's heard lengthens the wait, and its duplicates don't double it" (seed: u8) {
  var rng = random.new(seed), requester = missing_first(unmeasured, edit rng)
  expect requester.hear(request_from(2), 50ms, unmeasured, edit rng)
  wait = requester.first_due() - 50ms
  expect 400ms <= wait <= 800ms

  for asker in 3..50 {
    expect requester.hear(request_from(asker), 201ms + asker * 1ms, unmeasured, edit rng)
  }

  expect requester.first_due() == 250ms + wait

  expect requester.hear(request_from(2), 251ms, unmeasured, edit rng)
  expect 800ms <= requester.first_due() - 251ms <= 1600ms
}

test "a thousand rounds of a neighbor's requests don't pile up" (seed: u8) {
  var rng = random.new(seed), requester = missing_first(unmeasured, edit rng)
  for round in 0..=1000 {
    expect requester.hear(request_from(2), round * 300ms, unmeasured, edit rng)
  }

  expect requester.first_due() - 300s <= 400ms * 64
}

// The spread that a loss long afterward is timed with.
fn Requester.next_spread(edit self, edit rng: Rng) -> Int {
  @learn_of(@highest + 1, 1h, near_and_far(), edit rng)
  @pacers[whole_group].spread
}

test "every wait goes by the distance to the source, whoever else is near or far" (seed: u8) {
  var rng = random.new(seed), requester = missing_first(near_and_far(), edit rng)
  expect 80ms <= requester.first_due() <= 160ms

  expect requester.wake(1, 1s, near_and_far(), edit rng) is not none
  expect 160ms <= requester.first_due() - 1s <= 320ms

  expect requester.hear(request_from(each(2, 3)), 2s, near_and_far(), edit rng)
  expect 320ms <= requester.first_due() - 2s <= 640ms
}

test "a request that crosses a member's own widens its window, and a later one doesn't" {
  (heard_at, spread) = each((180ms, 225), (180ms + 1us, 175))
  var rng = random.new(1), requester = missing_first(near_and_far(), edit rng)
  expect requester.wake(1, 160ms, near_and_far(), edit rng) is not none
  expect requester.hear(request_from(2), heard_at, near_and_far(), edit rng)
  expect requester.next_spread(edit rng) == spread
}

test "a packet that arrives before anyone asks doesn't stop the window from adapting" {
  var rng = random.new(1), requester = missing_first(near_and_far(), edit rng)
  requester.receive(1)

  requester.learn_of(2, 1s, near_and_far(), edit rng)
  for asker in [2, 3] {
    expect requester.hear(request_from(asker, packet: 2), 1s + 5ms, near_and_far(), edit rng)
  }

  expect requester.next_spread(edit rng) == 225
}

test "a member asks each zone once, and then the whole group at waits that double" (seed: u8) {
  var rng = random.new(seed), requester = missing_first(in_lab(), edit rng), now = 0s
  for (shortest, longest, request) in [
    (6ms, 12ms, (1, lab_depth)),
    (12ms + 18ms, 12ms + 36ms, (1, campus_depth)),
    (36ms + 80ms, 36ms + 160ms, (1, whole_group)),
    (160ms, 320ms, (2, whole_group)),
    (320ms, 640ms, (3, whole_group)),
  ] {
    expect shortest <= requester.first_due() - now <= longest
    now = requester.first_due()
    expect requester.wake(1, now, in_lab(), edit rng) == request
  }
}

test "hearing a zone asked moves a member to the one just outside it" (seed: u8) {
  (asked, shortest, longest, next) = each(
    (lab_depth, 12ms + 18ms, 12ms + 36ms, (1, campus_depth)),
    (campus_depth, 36ms + 80ms, 36ms + 160ms, (1, whole_group)),
    (whole_group, 160ms, 320ms, (2, whole_group)),
  )
  var rng = random.new(seed), requester = missing_first(in_lab(), edit rng)
  expect requester.hear(request_from(2, asked), 1ms, in_lab(), edit rng)
  expect shortest <= requester.first_due() - 1ms <= longest
  expect requester.wake(1, 1s, in_lab(), edit rng) == next
}

test "a request to a zone that a member has left only restarts its wait" (seed: u8) {
  var rng = random.new(seed), requester = missing_first(in_lab(), edit rng)
  expect requester.hear(request_from(3, each(campus_depth, whole_group)), 1ms, in_lab(), edit rng)
  wait = requester.first_due() - 1ms

  expect requester.hear(request_from(2, each(lab_depth, campus_depth)), 50ms, in_lab(), edit rng)
  expect requester.first_due() == 50ms + wait
  expect requester.wake(1, 1s, in_lab(), edit rng) is some((_, depth)) and depth == whole_group
}

test "hearing a request doesn't shorten a wait, though the next zone's is shorter" (seed: u8) {
  // The source is 1ms away, and nobody in the zone has been measured.
  var distances = Distances(1, [0, 7])
  distances.hear(0, peers.status_from(1ms, 0s), 0s)
  var rng = random.new(seed), requester = missing_first(distances, edit rng)
  wait = requester.first_due()
  expect 200ms <= wait <= 400ms

  expect requester.hear(request_from(2), 5ms, distances, edit rng)
  expect requester.first_due() == 5ms + wait
}

test "duplicates widen their own zone's window, even if they made a member skip that zone" {
  (asked, spreads) = each(
    (lab_depth, [200, 200, 225]),
    (campus_depth, [200, 225, 200]),
    (whole_group, [225, 200, 200]),
  )
  var rng = random.new(1), requester = missing_first(in_lab(), edit rng)
  for _ in 0..2 {
    expect requester.hear(request_from(2, asked), 1ms, in_lab(), edit rng)
  }

  requester.receive(1)

  // A window adapts when its zone's next round begins.
  requester.learn_of(2, 1h, in_lab(), edit rng)
  for now in [2h, 3h] {
    expect requester.wake(2, now, in_lab(), edit rng) is not none
  }

  expect requester.pacers.map(pacer => Int(pacer.spread)) == spreads
}

test "a limit shortens just the waits that pass it, and changes no draw or zone" (seed: u8) {
  limit = each(1ms, 9ms, 40ms, 150ms, 500ms, 1h)
  var rng = random.new(seed), limited = missing_first(in_lab(), edit rng, limit)
  var free_rng = random.new(seed), free = missing_first(in_lab(), edit free_rng)
  var now = 0s, free_now = 0s
  for _ in 0..10 {
    expect limited.first_due() - now == min(free.first_due() - free_now, limit)
    now = limited.first_due()
    free_now = free.first_due()
    expect limited.wake(1, now, in_lab(), edit rng)
      == free.wake(1, free_now, in_lab(), edit free_rng)
  }
}

test "a request that's heard postpones a timer as far as a new limit" (seed: u8) {
  var rng = random.new(seed), requester = missing_first(unmeasured, edit rng, limit: 400ms)
  expect requester.hear(request_from(2), 50ms, unmeasured, edit rng)
  expect requester.first_due() == 450ms
}

test "a timer that's on its limit is still postponed, since the limit starts again" (seed: u8) {
  var rng = random.new(seed), requester = missing_first(unmeasured, edit rng, limit: 150ms)
  for (heard_at, due) in [(0ms, 150ms + 1us), (50ms, 200ms), (50ms, 200ms + 1us), (200ms, 350ms)] {
    expect requester.hear(request_from(2), heard_at, unmeasured, edit rng)
    expect requester.first_due() == due
  }
}

test "a request to a zone that a member has left starts its limit again too" (seed: u8) {
  var rng = random.new(seed), limited = missing_first(in_lab(), edit rng, limit: 48ms)
  var free_rng = random.new(seed), free = missing_first(in_lab(), edit free_rng)
  expect limited.hear(request_from(2, lab_depth), 0ms, in_lab(), edit rng)
  expect free.hear(request_from(2, lab_depth), 0ms, in_lab(), edit free_rng)
  wait = free.first_due()  // From 30ms to 48ms.
  expect limited.first_due() == wait

  for heard_at in [20ms, 25ms, 50ms] {
    expect limited.hear(request_from(2, lab_depth), heard_at, in_lab(), edit rng)
    expect limited.first_due() == heard_at + wait
  }
}
