import ./peers { after_measuring, status_from }

fn Distances.status(self, now: Time) -> Status {
  Status { sent_at: now, highest: none, echoes: @echoes }
}

test "a status and its echo give the distance, though the clocks disagree" {
  skew = each(0s, 5h, -3s)
  var ann = Distances(0), bob = Distances(4)

  bob.hear(0, ann.status(1s), 1s + 7ms + skew)
  expect bob.to(0) == first_guess

  ann.hear(4, bob.status(2s + skew), 2s + 7ms)
  expect ann.to(4) == 7ms and ann.farthest() == 7ms
  expect ann.to(2) == first_guess and ann.to(9) == first_guess

  bob.hear(0, ann.status(3s), 3s + 7ms + skew)
  expect bob.to(0) == 7ms
}

test "the farthest member is the one at the longest distance, whoever was heard last" {
  expect Distances(1).farthest() == first_guess

  (first, second, third) = each((70ms, 5ms, 9ms), (5ms, 70ms, 9ms), (5ms, 9ms, 70ms))
  expect after_measuring([(0, first), (2, second), (3, third)]).farthest() == 70ms
}

test "an echo that comes back before it left gives no distance" {
  expect measure(Echo { sent_at: 5s, heard_at: 1s }, 2s, 5s) is none

  var distances = after_measuring([(0, 5ms)])
  distances.hear(0, status_from(each(0s, -1ms), 1s), 1s)
  expect distances.to(0) == 5ms and distances.farthest() == 5ms
}

test "messages cross if they are at most a round trip apart" {
  expect crossed_in_flight(1s, 1s + 20ms, 10ms)
  expect not crossed_in_flight(1s, 1s + 20ms + 1us, 10ms)
}
