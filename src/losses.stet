// The loss script, which decides which messages fail to cross a link.
import ./protocol/messages { Message, NodeId, Packet, Time }

pub type Kind = original | request | repair | status

// What the script and the report see of a message. A status has no packet.
pub data Label { kind: Kind, packet: Packet? = none }

pub fn Label.of(message: Message) -> Label {
  match message {
    :original(packet) => Label { kind: :original, packet }
    :request(packet, _) => Label { kind: :request, packet }
    :repair(packet, _) => Label { kind: :repair, packet }
    :status(_) => Label { kind: :status }
  }
}

pub data PacketRange { first: Packet, last: Packet }

// Every rule runs out, so every packet can be recovered in the end.
pub type Extent =
  | times(Int)                      // This many messages with each label.
  | during(start: Time, end: Time)  // All that enter the link from start, and before end.

pub data Rule {
  line_number: Int,
  from: NodeId,
  to: NodeId,
  kind: Kind? = none,            // None for every kind.
  packets: PacketRange? = none,  // None for every message, with or without a packet.
  extent: Extent = :times(1),
}

fn Rule.covers(self, label: Label) -> Bool {
  if @kind is some(kind) and kind != label.kind { return false }
  range = @packets else return true
  label.packet is some(packet) and range.first <= packet <= range.last
}

type ActiveRule { rule: Rule, dropped: Map<Label, Int> = Map() }

pub type Losses { by_link: Map<(NodeId, NodeId), List<ActiveRule>> }

pub fn Losses.new(rules: [Rule]) -> Losses {
  active = rules.map(rule => ActiveRule { rule })
  Losses { by_link: active.group_by(each => (each.rule.from, each.rule.to)) }
}

// Whether a message that enters a link now is lost. The first rule that applies is charged for it.
pub fn Losses.drops(edit self, label: Label, from: NodeId, to: NodeId, now: Time) -> Bool {
  edit on_link = @by_link.get((from, to)) else return false
  for edit active in on_link {
    if not active.rule.covers(label) { continue }
    applies = match active.rule.extent {
      :times(limit) => (active.dropped.get(label) else 0) < limit
      :during(start, end) => start <= now < end
    }

    if applies {
      active.dropped.increment(label)
      return true
    }
  }

  false
}

// The lines whose rules have dropped nothing, which often means that they point the wrong way.
pub fn Losses.idle_lines(self) -> List<Int> {
  var lines = List<Int>()
  for _, on_link in @by_link {
    for active in on_link {
      if active.dropped.is_empty() { lines.push(active.rule.line_number) }
    }
  }

  lines.sorted()
}
