const opening = "source s\nrouter r under s 10ms\nreceiver a under r 5ms\n"

test "a scenario is read, with its comments and defaults" {
  read = parse("# A talk.\n\n{opening}  send 4 every 50ms  # quickly\r\n")
  expect read.tree.sites.map(site => site.role) == [:member, :router, :member]
  expect read.tree.sites[1].links.map(link => (link.to, link.delay)) == [(0, 10ms), (2, 5ms)]
  expect read.packet_count == 4 and read.packet_interval == 50ms
  expect read.status_interval == 1s and read.start == 3s and read.ask_limit is none
}

test "the start follows the status interval, unless it's given" {
  expect parse("{opening}send 1 every 1s\nstatus every 200ms").start == 600ms
  expect parse("{opening}send 1 every 1s from 0s").start == 0s
}

test "a group of receivers is numbered, and spread over its delays" {
  read =
    parse("source s\nreceivers 3 h under s 2ms..5ms\nreceivers 1 k under s 7ms\nsend 1 every 1s")
  expect read.tree.sites.map(site => site.name) == ["s", "h1", "h2", "h3", "k1"]
  expect read.tree.sites[0].links.map(link => link.delay) == [2ms, 3500us, 5ms, 7ms]
}

test "a pair of receivers is at the two ends of its range" {
  read = parse("source s\nreceivers 2 h under s 2ms..5ms\nsend 1 every 1s")
  expect read.tree.sites.map(site => site.from_source) == [0s, 2ms, 5ms]
}

test "a name may have letters, digits, '-', '_' and '.'" {
  expect parse("source Az-09_.\nsend 1 every 1s").tree.name(0) == "Az-09_."
}

test "zones keep their order, and cover what's declared later" {
  read =
    parse("{opening}zone a\nzone r\nrouter t under a 1ms\nreceiver b under t 1ms\nsend 1 every 1s")
  expect read.tree.zones.keys() == [2, 1]
  expect read.tree.member_counts() == [3, 2, 2, 1, 1]
}

test "a bad zone is refused with its own line" {
  (lines, line_number, message) = each(
    ("zone s", 4, "the source's zone is already the whole group"),
    ("zone b\nreceiver b under r 1ms", 4, "no earlier line declares 'b'"),
    ("zone r\nreceiver b under r 1ms\nzone r", 6, "there's already a zone 'r'"),
    ("zone r\nreceiver b under s 1ms", 4, "the zone 'r' covers fewer than two members"),
    ("zone a\nrouter t under a 1ms", 4, "the zone 'a' covers fewer than two members"),
    ("router t under a 1ms\nzone t", 5, "the zone 't' covers fewer than two members"),
    ("zone", 4, "expected a name, but the line ends"),
    ("zone r a", 4, "expected the end of the line, but found 'a'"),
  )
  expect parse("{opening}{lines}\nsend 1 every 1s") fails InvalidScenario { line_number, message }
}

test "a limit on asking is any time from 1ms, anywhere after the source" {
  (word, limit) = each(("1000us", 1ms), ("0.4s", 400ms), ("876000h", end_of_time))
  expect parse("source s\nask within {word}\nsend 1 every 1s").ask_limit == limit
  expect parse("{opening}send 1 every 1s\nask within {word}  # soon").ask_limit == limit
  expect parse("ask within {word}\n{opening}") fails InvalidScenario { line_number: 1, .. }
}

test "a bad limit is refused with its own line" {
  wanted = "a time such as 20ms or 1.5s, of at most 100 years"
  (lines, line_number, message) = each(
    ("ask within 1s\n\nask within 1s", 6, "there's already an 'ask' line"),
    ("ask", 4, "expected 'within', but the line ends"),
    ("ask every 1s", 4, "expected 'within', but found 'every'"),
    ("ask within", 4, "expected a time, but the line ends"),
    ("ask within 500", 4, "expected {wanted}, but found '500'"),
    ("ask within -1s", 4, "expected {wanted}, but found '-1s'"),
    ("ask within 1s 2s", 4, "expected the end of the line, but found '2s'"),
    ("ask within 999us", 4, "expected at least 1ms, but found '999us'"),
    ("ask within 0s", 4, "expected at least 1ms, but found '0s'"),
  )
  expect parse("{opening}{lines}\nsend 1 every 1s") fails InvalidScenario { line_number, message }
}

test "each form of a loss rule is read" {
  plain = Rule { line_number: 4, from: 1, to: 2 }
  (line, rule) = each(
    ("all from r to a", plain),
    ("status from r to a during 1s..2s", Rule { ..plain, kind: :status, extent: :during(1s, 2s) }),
    ("repair from r to a times 3", Rule { ..plain, kind: :repair, extent: :times(3) }),
    ("all 2 from r to a", Rule { ..plain, packets: PacketRange { first: 2, last: 2 } }),
    ("all 2..4 from r to a", Rule { ..plain, packets: PacketRange { first: 2, last: 4 } }),
  )
  expect parse("{opening}drop {line}\nsend 4 every 1s").rules == [rule]
}

test "a mistake is reported with its line" {
  (line, message) = each(
    ("source t", "there's already a source"),
    ("receiver a under r 1ms", "the name 'a' is taken"),
    ("receiver b under b 1ms", "no earlier line declares 'b'"),
    ("receiver b under r", "expected a delay, but the line ends"),
    ("receiver b under r 0s", "expected at least 1us, but found '0s'"),
    ("receiver b under r 1ms 2ms", "expected the end of the line, but found '2ms'"),
    ("receivers 0 b under r 1ms", "expected a whole number above 0, but found '0'"),
    (
      "status every -1s",
      "expected a time such as 20ms or 1.5s, of at most 100 years, but found '-1s'",
    ),
    (
      "router a,b under r 1ms",
      "expected a name made of ASCII letters, digits, '-', '_' and '.', but found 'a,b'",
    ),
    (
      "listen",
      "expected router, receiver, receivers, zone, send, status, ask or drop, but found 'listen'",
    ),
    ("drop original 1 from s to a", "no link joins 's' and 'a'"),
    ("drop original 3..2 from s to r", "the range '3..2' runs backward"),
    ("drop status 1 from s to r", "expected 'from', but found '1'"),
    ("drop it from s to r", "expected original, request, repair, status or all, but found 'it'"),
    ("drop all from s to r during 1s", "expected a span of time such as 1s..2s, but found '1s'"),
  )
  expect parse(opening + line) fails InvalidScenario { line_number: 4, message }
}

test "a scenario needs its source first, and one stream that ends in time" {
  expect parse("") fails InvalidScenario { message: "there's no 'source' line", .. }
  expect parse("send 1 every 1s") fails InvalidScenario { line_number: 1, .. }
  expect parse(opening) fails InvalidScenario { message: "there's no 'send' line", .. }
  expect parse("{opening}send 1 every 1s\nsend 1 every 1s") fails InvalidScenario {
    line_number: 5,
    ..,
  }

  expect parse("{opening}send 9223372036854775807 every 1h") fails InvalidScenario {
    line_number: none,
    ..,
  }
}

test "a scenario has one status interval, and nothing follows the source's name" {
  expect parse("{opening}status every 1s\nstatus every 2s") fails InvalidScenario {
    line_number: 5,
    message: "there's already a 'status' line",
  }

  expect parse("source s t\nsend 1 every 1s") fails InvalidScenario { line_number: 1, .. }
}

test "the last packet may be sent at 100 years, and no later" {
  expect parse("{opening}send 1 every 1s from 876000h").start == end_of_time
  expect parse("{opening}send 3 every 438000h from 0s").packet_count == 3
  expect parse("{opening}send 3 every 438000h from 1us") fails InvalidScenario {
    message: "the last packet would be sent after more than 100 years",
    ..,
  }
}

test "a damaged scenario is read or refused, with no panic" (position: u8, new_byte: u8?) {
  text = "{opening}receivers 2 h under a 1ms..2ms\nsend 2 every 1s from 1s\n"
    + "drop all 1..2 from s to r during 1s..2s\nzone a\nask within 5ms"
  var damaged = copy text.bytes
  index = Int(position) % damaged.size
  if new_byte is some(byte) { damaged[index] = byte } else { damaged.truncate(index) }
  _ = parse(damaged.utf8_lossy()) catch _ { return }
}
