// A plain version of how a member's windows adapt, written from README.md and NOTES.md. It sees
// only what the member hears and says, and shares no code with it.
import ./messages { Attempt, Packet, Time }
import ./pacing { Role }

// A request or a repair. One that the member sent itself came from no distance.
data Said { packet: Packet, attempt: Attempt, at: Time, distance: Duration? }

data Round { packet: Packet, began: Time, distance: Duration, said: List<Said> = [] }

pub type PlainWindow {
  pub readonly spread: Int,
  role: Role,
  round: Round? = none,
  history: List<Said> = [],
}

pub fn PlainWindow.new(role: Role) -> PlainWindow {
  PlainWindow { spread: if role is :asker { 200 } else { 100 }, role }
}

// The member has joined this zone's round for the packet, whose waits go by `distance`.
pub fn PlainWindow.begin(
  edit self,
  packet: Packet,
  now: Time,
  distance: Duration,
  farthest: Duration,
) {
  if @round is some(last) {
    first = last.said.first() else return
    if now <= first.at + farthest + farthest { return }

    duplicates = last.said[1..].count(
      said => said.attempt <= first.attempt
        and said.distance is some(away)
        and said.at <= first.at + away + away
    )
    eighths = if duplicates > 8 { 8 } else { duplicates }
    wanted = if @role is :source {
      100
    } else if duplicates > 0 {
      @spread * (8 + eighths) / 8
    } else if @role is :holder and first.at - last.began < last.distance {
      @spread
    } else if first.at - last.began > last.distance * 8 {
      @spread / 2
    } else {
      (@spread * 7).ceil_div(8)
    }

    @spread = wanted.clamp(100, 100_000)
  }

  @round = Round { packet, began: now, distance }
}

pub fn PlainWindow.note(
  edit self,
  packet: Packet,
  attempt: Attempt,
  at: Time,
  distance: Duration?,
) {
  said = Said { packet, attempt, at, distance }
  @history.push(said)
  if edit @round is some(round) and round.packet == packet { round.said.push(said) }
}

pub fn PlainWindow.next_attempt(self, packet: Packet) -> Int {
  earlier = @history.filter(said => said.packet == packet).map(said => Int(said.attempt))
  (earlier.max() else 0) + 1
}

// The member has left the round, which is forgotten if nobody spoke in it.
pub fn PlainWindow.end(edit self, packet: Packet) {
  if @round is some(round) and round.packet == packet and round.said.is_empty() { @round = none }
}
