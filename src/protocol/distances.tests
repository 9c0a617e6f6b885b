import ./peers { after_measuring, campus_zone, in_lab, lab_zone, status_from }

fn Distances.status(self, now: Time) -> Status {
  Status { sent_at: now, highest: none, echoes: @echoes, zones: @zones }
}

test "a status and its echo give the distance, though the clocks disagree" {
  skew = each(0s, 5h, -3s)
  var ann = Distances(0, [0]), bob = Distances(4, [0])

  bob.hear(0, ann.status(1s), 1s + 7ms + skew)
  expect bob.to(0) == first_guess

  ann.hear(4, bob.status(2s + skew), 2s + 7ms)
  expect ann.to(4) == 7ms and ann.farthest(whole_group) == 7ms
  expect ann.to(2) == first_guess and ann.to(9) == first_guess

  bob.hear(0, ann.status(3s), 3s + 7ms + skew)
  expect bob.to(0) == 7ms
}

test "the farthest member is the one at the longest distance, whoever was heard last" {
  expect Distances(1, [0]).farthest(whole_group) == first_guess

  (first, second, third) = each((70ms, 5ms, 9ms), (5ms, 70ms, 9ms), (5ms, 9ms, 70ms))
  expect after_measuring([(0, first), (2, second), (3, third)]).farthest(whole_group) == 70ms
}

test "a zone's span is to its farthest member, and the whole group's is to the source" {
  distances = in_lab()
  expect List.filled_by(3, depth => distances.span(depth)) == [40ms, 9ms, 3ms]
  expect List.filled_by(3, depth => distances.farthest(depth)) == [300ms, 9ms, 3ms]
}

test "a span is a guess until one of that zone's own members is measured" {
  var distances = Distances(1, [0, campus_zone, lab_zone])
  another_lab_zone = 12
  distances.hear(2, status_from(7ms, 0s, zones: [0, campus_zone, another_lab_zone]), 0s)
  expect List.filled_by(3, depth => distances.span(depth)) == [100ms, 7ms, 100ms]
}

test "an echo that comes back before it left gives no distance" {
  expect measure(Echo { sent_at: 5s, heard_at: 1s }, 2s, 5s) is none

  var distances = after_measuring([(0, 5ms)])
  distances.hear(0, status_from(each(0s, -1ms), 1s), 1s)
  expect distances.to(0) == 5ms and distances.farthest(whole_group) == 5ms
}

test "messages cross if they are at most a round trip apart" {
  expect crossed_in_flight(1s, 1s + 20ms, 10ms)
  expect not crossed_in_flight(1s, 1s + 20ms + 1us, 10ms)
}
