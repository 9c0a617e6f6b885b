// Words a finished run for people.
import unicode { Align }
import ./ledger { History, Ledger, Recovery, Utterance }
import ./losses { Kind }
import ./protocol/messages { NodeId, Packet, Zone }
import ./simulation { Outcome }
import ./tree { Tree, source }

const names_in_summary = 3

pub data Report { tree: read Tree, ledger: read Ledger, outcome: read Outcome }

// Every time is printed like this, so that times line up and compare at a glance.
pub fn milliseconds(time: Duration) -> Text {
  require time >= 0s

  "{time.micros() / 1000}.{(time.micros() % 1000).zero_pad(3)}"
}

pub fn Report.summary(self) -> Text {
  sections = [@headline(), @losses(), @still_missing(), @traffic(), @redundancy(), @zones()]
  sections.filter(section => not section.is_empty()).join("\n")
}

// Lists every request, repair and recovery, where the summary only counts them.
pub fn Report.details(self) -> Text {
  packets = @ledger.histories.keys().sorted()
  "{@utterance_table(packets)}\n{@recovery_table(packets)}"
}

table UtteranceColumn | heading: Str | align: Align {
  packet              | "Packet"     | :right
  kind                | "Message"    | :left
  sender              | "Sender"     | :left
  at                  | "At ms"      | :right
  mended              | "Mended"     | :right
  duplicate           | "Duplicate"  | :left
  zone                | "Zone"       | :left
}

fn Report.utterance_table(self, packets: [Packet]) -> Text {
  columns = UtteranceColumn.all.filter(column => column is not :zone or not @tree.zones.is_empty())
  var rows: List<List<Text>> = [columns.map(column => "{column.heading}")]
  for packet in packets {
    for _, said in @ledger.histories[packet].utterances {
      rows.push(columns.map(column => @utterance_cell(column, packet, said)))
    }
  }

  unicode.format_table(rows, columns.map(column => column.align))
}

fn Report.utterance_cell(self, column: UtteranceColumn, packet: Packet, said: Utterance) -> Text {
  match column {
    :packet => "{packet}"
    :kind => said.kind.name
    :sender => @tree.name(said.sender)
    :at => milliseconds(said.at)
    :mended => if said.kind is :repair { said.mended.with_commas() } else { "-" }
    :duplicate => if said.is_duplicate { "yes" } else { "no" }
    :zone => @tree.name(said.zone)
  }
}

fn Report.recovery_table(self, packets: [Packet]) -> Text {
  var rows: List<List<Text>> = [["Packet", "Receiver", "Repairer", "Unnoticed ms", "Delay ms"]]
  for packet in packets {
    for recovery in @ledger.histories[packet].recoveries {
      rows.push([
        "{packet}",
        @tree.name(recovery.receiver),
        @tree.name(recovery.repairer),
        milliseconds(@unnoticed_for(packet, recovery)),
        milliseconds(delay(recovery)),
      ])
    }
  }

  unicode.format_table(rows, [:right, :left, :left, :right, :right])
}

fn Report.headline(self) -> Text {
  packets = @ledger.published_at.size.with_noun("packet", "packets")
  receivers = @tree.receiver_count().with_noun("receiver", "receivers")
  ended_at = milliseconds(@outcome.ended_at)
  if @outcome.is_complete {
    "Delivered {packets} to {receivers}, and finished at {ended_at} ms.\n"
  } else {
    "Sent {packets} to {receivers}, and stopped unfinished at {ended_at} ms.\n"
  }
}

fn Report.losses(self) -> Text {
  if @ledger.histories.is_empty() { return "Nobody asked for a repair.\n" }

  var rows: List<List<Text>> = [
    ["Packet", "Asked", "Repaired", "Recovered", "Unnoticed ms", "Delay ms: min", "median", "max"],
  ]
  for packet in @ledger.histories.keys().sorted() { rows.push(@loss_row(packet)) }
  unicode.format_table(rows, [:right, :left, :left, :right, :right, :right, :right, :right])
}

fn Report.loss_row(self, packet: Packet) -> List<Text> {
  history = @ledger.histories[packet]
  row: List<Text> = [
    "{packet}",
    @senders(history, :request),
    @senders(history, :repair),
    history.recoveries.size.with_commas(),
  ]

  unnoticed = history.recoveries.map(one => @unnoticed_for(packet, one)).max() else return row
  delays = history.recoveries.map(delay).sorted()
  row + [unnoticed, delays[0], median(delays), delays[delays.size - 1]].map(milliseconds)
}

fn median(sorted: [Duration]) -> Duration {
  (sorted[(sorted.size - 1) / 2] + sorted[sorted.size / 2]) / 2
}

// From when the original would have arrived, until the receiver knew of the packet.
fn Report.unnoticed_for(self, packet: Packet, recovery: Recovery) -> Duration {
  expected_at = @ledger.published_at[packet] + @tree.sites[recovery.receiver].from_source
  recovery.noticed_at - expected_at
}

fn delay(recovery: Recovery) -> Duration { recovery.recovered_at - recovery.noticed_at }

fn Report.senders(self, history: History, kind: Kind) -> Text {
  @names(history.utterances.filter_map((_, said) => if said.kind == kind {
    said.sender
  } else {
    none
  }))
}

fn Report.names(self, ids: [NodeId]) -> Text {
  if ids.is_empty() { return "-" }
  named = ids.first_items(names_in_summary).map(id => @tree.name(id)).join(", ")
  if ids.size <= names_in_summary { named } else { "{named} +{ids.size - names_in_summary} more" }
}

fn Report.still_missing(self) -> Text {
  var text = ""
  for packet, _ in @ledger.published_at {
    var lacking = List<NodeId>()
    for id, entry in @outcome.nodes {
      if entry is some(member) and not member.holds(packet) { lacking.push(id) }
    }

    if not lacking.is_empty() {
      text += "Packet {packet} hasn't reached {@names(lacking)}.\n"
    }
  }

  text
}

fn Report.traffic(self) -> Text {
  var rows: List<List<Text>> = [["Message", "Sent", "Duplicates", "Link crossings", "Drops"]]
  for kind in Kind.all {
    totals = @ledger.traffic(kind)
    var row: List<Text> = ["{kind.name}"]
    for count in [totals.sent, totals.duplicates, totals.crossings, totals.drops] {
      row.push(count.with_commas())
    }

    rows.push(row)
  }

  unicode.format_table(rows, [:left, :right, :right, :right, :right])
}

fn Report.redundancy(self) -> Text {
  repairs = @ledger.traffic(:repair).sent
  if repairs == 0 { return "" }

  var wasted_repairs = 0, wasted_copies = @ledger.repair_copies
  for _, history in @ledger.histories {
    wasted_repairs += history.utterances.count(
      (_, said) => said.kind is :repair and said.mended == 0
    )
    wasted_copies -= history.recoveries.size
  }

  "Repairs that mended nobody: {share(wasted_repairs, repairs)}\n"
    + "Repair copies that reached a holder: {share(wasted_copies, @ledger.repair_copies)}\n"
}

fn share(part: Int, whole: Int) -> Text { "{part.with_commas()} of {whole.with_commas()}" }

// What was sent to one zone, and the delay of each recovery that its repairs made.
type ZoneTotals { requests: Int = 0, repairs: Int = 0, delays: List<Duration> = [] }

fn Report.zones(self) -> Text {
  if @tree.zones.is_empty() { return "" }

  var totals = Map.of(@tree.zones.keys() + [source], zone => (zone, ZoneTotals {}))
  for _, history in @ledger.histories {
    for _, said in history.utterances {
      edit total = totals[said.zone]
      if said.kind is :request { total.requests += 1 } else { total.repairs += 1 }
    }

    for recovery in history.recoveries { totals[recovery.zone].delays.push(delay(recovery)) }
  }

  var rows: List<List<Text>> = [
    ["Zone", "Requests", "Repairs", "Link crossings", "Recovered", "Delay ms: median", "max"],
  ]
  for zone, total in totals { rows.push(@zone_row(zone, total)) }
  unicode.format_table(rows, [:left, :right, :right, :right, :right, :right, :right])
}

fn Report.zone_row(self, zone: Zone, total: ZoneTotals) -> List<Text> {
  var row: List<Text> = [@tree.name(zone)]
  for count in [total.requests, total.repairs, @ledger.crossings_in(zone), total.delays.size] {
    row.push(count.with_commas())
  }

  delays = total.delays.sorted()
  longest = delays.last() else return row
  row + [median(delays), longest].map(milliseconds)
}
