// A plain version of how a member's windows adapt, written from README.md and NOTES.md. It sees
// only what the member hears and says, and shares no code with it.
import ./messages { Attempt, Packet, Time }
import ./pacing { Role }

// A request or a repair. One that the member sent itself came from no distance.
data Said { packet: Packet, attempt: Attempt, at: Time, distance: Duration?, had_begun: Bool }

data Round { packet: Packet, began: Time, distance: Duration, said: List<Said> = [] }

pub type PlainWindow {
  pub readonly spread: Int,
  role: Role,
  round: Round? = none,
  begun: List<Packet> = [],
  history: List<Said> = [],
  judged: Size = 0,  // How much of that came before the window last adapted.
}

pub fn PlainWindow.new(role: Role) -> PlainWindow {
  PlainWindow { spread: if role is :asker { 200 } else { 100 }, role }
}

// The member has joined this zone's round for the packet, whose waits go by `distance`.
pub fn PlainWindow.begin(
  edit self,
  packet: Packet,
  now: Time,
  distance: Duration,
  farthest: Duration,
) {
  @begun.push(packet)
  if @round is some(last) {
    first = last.said.first() else return
    if now <= first.at + farthest + farthest { return }

    var noisy = List<Packet>()
    for index in @judged..@history.size {
      said = @history[index]
      if said.had_begun and is_duplicate(said, @history[..index]) { noisy.push(said.packet) }
    }

    @judged = @history.size
    duplicates = noisy.map(one => noisy.count(other => other == one)).max() else 0
    eighths = if duplicates > 8 { 8 } else { duplicates }
    wanted = if @role is :source {
      100
    } else if duplicates > 0 {
      @spread * (8 + eighths) / 8
    } else if @role is :holder and first.at - last.began < last.distance {
      @spread
    } else if first.at - last.began > last.distance * 8 {
      @spread / 2
    } else {
      (@spread * 7).ceil_div(8)
    }

    @spread = wanted.clamp(100, 100_000)
  }

  @round = Round { packet, began: now, distance }
}

// The latest opening is the first message that had the highest attempt so far.
fn is_duplicate(said: Said, before: [Said]) -> Bool {
  earlier = before.filter(one => one.packet == said.packet)
  highest = earlier.map(one => one.attempt).max()
  opening = earlier.first_where(one => one.attempt == highest) else return false
  away = said.distance else return false
  said.attempt <= opening.attempt and said.at <= opening.at + away + away
}

pub fn PlainWindow.note(
  edit self,
  packet: Packet,
  attempt: Attempt,
  at: Time,
  distance: Duration?,
) {
  said = Said { packet, attempt, at, distance, had_begun: @begun.has(packet) }
  @history.push(said)
  if edit @round is some(round) and round.packet == packet { round.said.push(said) }
}

pub fn PlainWindow.next_attempt(self, packet: Packet) -> Int {
  earlier = @history.filter(said => said.packet == packet).map(said => Int(said.attempt))
  (earlier.max() else 0) + 1
}

// The member has left the round, which is forgotten if nobody spoke in it.
pub fn PlainWindow.end(edit self, packet: Packet) {
  if @round is some(round) and round.packet == packet and round.said.is_empty() { @round = none }
}
