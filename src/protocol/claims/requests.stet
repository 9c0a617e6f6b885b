// What the claims of Requester and Node mean when they speak of a missing packet's timer.
part of requests

pub spec fn Requester.has_same_timer(self, before: Requester, packet: Packet) -> Bool {
  @wants.get(packet) == before.wants.get(packet)
}

// The first wait has just begun. It's for the smallest zone, and at least 2 of its spans.
pub spec fn Requester.has_noticed(self, packet: Packet, now: Time, distances: Distances) -> Bool {
  depth = distances.zones.size - 1
  @wants.get(packet) is some(want)
    and want.depth == depth
    and want.backoff == 1
    and want.doubled_at is none
    and distances.span(depth) * 2 <= want.wait <= @longest_first_wait(depth, distances)
    and @has_started(want, now)
}

// This member has just asked a zone, and will ask again after a wait from the next window.
pub spec fn Requester.has_asked(
  self,
  before: Requester,
  packet: Packet,
  asked: Depth,
  now: Time,
  distances: Distances,
) -> Bool {
  want = @wants.get(packet) else return false
  (shortest, longest) = @next_window(asked, want.backoff, distances)
  before.depth(packet) == asked
    and follows_request(want, before.wants.get(packet), asked, now)
    and shortest <= want.wait <= longest
    and @has_started(want, now)
}

// The wait and the limit both run from now, and the timer is for whichever ends first.
spec fn Requester.has_started(self, want: Want, now: Time) -> Bool {
  limit = @limit else return want.deadline is none and want.due == now + want.wait
  want.deadline == now + limit and want.due == now + min(want.wait, limit)
}

// Someone else has just asked, so a whole wait begins again. If it crossed the last doubling, or if
// this member has moved beyond that zone, it's as long as the last one. Otherwise it's from the
// next window, unless the last one was longer. Only the deadline can cut it short.
pub spec fn Requester.has_held_back(
  self,
  before: Requester,
  request: Request,
  now: Time,
  distances: Distances,
) -> Bool {
  want = @wants.get(request.packet) else return false
  was = before.wants.get(request.packet)
  asked = request.depth
  restart = now + want.wait
  if want.due < restart and want.due != want.deadline { return false }
  if want.due > max(restart, was?.due else restart) + 1us { return false }

  if was is some(last) {
    has_crossed = last.doubled_at is some(at) and now - at <= distances.to(request.asker) * 2
    if has_crossed or asked > last.depth {
      return want == Want { ..last, due: want.due, deadline: want.deadline }
    }
  }

  // If the request itself revealed the loss, the last wait was a first one that had just been
  // drawn.
  last_at_most = was?.wait else @longest_first_wait(distances.zones.size - 1, distances)
  (shortest, longest) = @next_window(asked, want.backoff, distances)
  follows_request(want, was, asked, now)
    and max(was?.wait else 0s, shortest) <= want.wait <= max(last_at_most, longest)
}

// Every request starts the limit again, which then ends after a timer that was already running.
pub spec fn Requester.has_restarted_limit(
  self,
  before: Requester,
  packet: Packet,
  now: Time,
) -> Bool {
  limit = @limit else return @deadline(packet) is none
  was_due = before.due(packet) else return @deadline(packet) == now + limit
  @deadline(packet) == max(now + limit, was_due + 1us)
}

spec fn Requester.longest_first_wait(self, depth: Depth, distances: Distances) -> Duration {
  @pacers[depth].longest(distances.span(depth))
}

// The shortest and the longest wait that can be drawn once a zone has been asked.
spec fn Requester.next_window(
  self,
  asked: Depth,
  backoff: Backoff,
  distances: Distances,
) -> (Duration, Duration) {
  span = distances.span(asked)
  if asked == whole_group {
    return (span * 2 * backoff, @longest_first_wait(asked, distances) * backoff)
  }

  (span * 4 + distances.span(asked - 1) * 2, span * 4 + @longest_first_wait(asked - 1, distances))
}

// A request to a zone leads to the one just outside. In the whole group, each window is twice the
// last one, up to 64 times the first.
spec fn follows_request(want: Want, was: Want?, asked: Depth, now: Time) -> Bool {
  if asked != whole_group { return want.depth == asked - 1 and want.backoff == 1 }

  want.depth == whole_group
    and want.doubled_at == now
    and want.backoff == min((was?.backoff else 1) * 2, 64)
}
