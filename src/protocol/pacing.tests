fn asker_with(spread: Spread) -> Pacer { Pacer { speaker: :asker, spread } }

// Plays a round among members that are all 10ms apart, in which some of them speak at once.
fn Pacer.play(edit self, packet: Packet, at: Time, voices: Size, after: Duration = 25ms) {
  @adapt_and_begin_round(packet, at, 10ms, 10ms)
  for _ in 0..voices { @note_heard(packet, 1, at + after, 10ms) }
}

fn Pacer.next_spread(edit self) -> Spread {
  @adapt_and_begin_round(99, 1h, 10ms, 10ms)
  @spread
}

test "waits fill the whole window" {
  var rng = random.new(1), waits = List<Duration>()
  for _ in 0..1000 { waits.push(asker_with(300).draw(10ms, edit rng)) }
  waits.sort()
  expect 20ms <= waits[0] < 21ms and 33ms < waits[500] < 37ms and 49ms < waits[999] <= 50ms
}

test "the spread follows the number of duplicates" {
  (voices, spread) = each((1, 700), (2, 900), (5, 1200), (9, 1600), (500, 1600))
  var pacer = asker_with(800)
  pacer.play(1, 0s, voices)
  expect pacer.next_spread() == spread
}

test "a slow round with no duplicates halves the spread" {
  var pacer = asker_with(800)
  pacer.play(1, 0s, 1, after: 81ms)
  expect pacer.next_spread() == 400
}

test "a lone request narrows the window for asking, however soon it comes" {
  var pacer = asker_with(800)
  pacer.play(1, 0s, 1, after: 0ms)
  expect pacer.next_spread() == 700
}

test "a message that crosses a member's own is a duplicate, and a retry isn't" {
  (heard_at, spread) = each((45ms, 900), (46ms, 700))
  var pacer = asker_with(800)
  pacer.play(1, 0s, 0)
  expect pacer.note_sent(1, 25ms) == 1
  pacer.note_heard(1, 1, heard_at, 10ms)
  expect pacer.next_spread() == spread
}

test "a higher attempt is a retry, however soon it arrives" {
  (attempt, spread) = each((1, 900), (2, 900), (3, 700))
  var pacer = asker_with(800)
  pacer.play(1, 0s, 0)
  pacer.note_heard(1, 2, 25ms, 10ms)
  pacer.note_heard(1, attempt, 26ms, 10ms)
  expect pacer.next_spread() == spread
}

test "a burst of losses corrects the spread once" {
  var pacer = asker_with(800)
  for packet in 1..=20 { pacer.play(packet, packet * 1ms, 50) }
  expect pacer.next_spread() == 1600
}

test "a silent round changes nothing, and doesn't stop the next from being timed" {
  var pacer = asker_with(800)
  pacer.play(1, 0s, 0)
  pacer.end_round(1)
  pacer.play(2, 1s, 2)
  expect pacer.spread == 800
  expect pacer.next_spread() == 900
}

test "duplicates that come after a silent round are kept until the spread adapts" {
  var pacer = asker_with(800)
  pacer.play(1, 0s, 0)
  pacer.end_round(1)
  for _ in 0..3 { pacer.note_heard(1, 1, 25ms, 10ms) }
  pacer.play(2, 1s, 2)
  expect pacer.spread == 800
  expect pacer.next_spread() == 1000
}

test "the spread stops at 1 distance and at 1,000" {
  (voices, limit) = each((1, 100), (9, 100_000))
  var pacer = asker_with(800)
  for packet in 1..=30 { pacer.play(packet, packet * 1s, voices) }
  expect pacer.next_spread() == limit
}
