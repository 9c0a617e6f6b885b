// Reads a scenario: a tree and its zones, what the source sends, and a loss script. README.md has
// the format.
import time
import ./losses { Extent, Kind, PacketRange, Rule }
import ./protocol/messages { NodeId, Packet, Time, Zone, end_of_time }
import ./protocol/requests { AskLimit }
import ./tree { Role, Tree, source }

pub type Interval = Duration where it > 0s

pub data Scenario {
  tree: Tree,
  packet_count: Packet,
  packet_interval: Interval,
  start: Time,  // When the first packet is sent.
  status_interval: Interval,
  ask_limit: AskLimit?,
  rules: List<Rule>,
}

// There's no line number if something is missing from the file as a whole.
pub data InvalidScenario { line_number: Int?, message: Text }

const default_status_interval: Interval = 1s

// Unless told otherwise, the source waits this many status intervals for distances to be measured.
const warm_up_intervals = 3

pub fn parse(text: Str) -> Scenario {
  var draft = Draft {}
  for index, line in text.lines() {
    (statement, _) = line.cut('#')
    if statement.is_blank() { continue }

    var words = Words { all: statement.words().list() }
    draft.read_statement(edit words, index + 1) catch mistake {
      fail InvalidScenario { line_number: index + 1, message: mistake.message }
    }
  }

  draft.check_zones()
  draft.finish() catch mistake {
    fail InvalidScenario { line_number: none, message: mistake.message }
  }
}

type Mistake { message: Text }
type Stream { count: Packet, interval: Interval, start: Time? }

type Draft {
  tree: Tree? = none,
  stream: Stream? = none,
  status_interval: Interval? = none,
  ask_limit: AskLimit? = none,
  rules: List<Rule> = [],
  zone_lines: Map<Zone, Int> = Map(),
}

fn Draft.read_statement(edit self, edit words: Words, line_number: Int) {
  edit network = @tree else {
    words.require_word("source")
    @tree = Tree(words.name())
    return words.require_end()
  }

  match words.next("a statement") {
    "source" => fail Mistake { message: "there's already a source" }
    "router" => read_site(edit words, edit network, :router)
    "receiver" => read_site(edit words, edit network, :member)
    "receivers" => read_receivers(edit words, edit network)
    "zone" => @zone_lines[read_zone(edit words, edit network)] = line_number
    "drop" => @rules.push(read_rule(edit words, network, line_number))
    "send" => {
      if @stream is not none { fail Mistake { message: "there's already a 'send' line" } }
      @stream = read_stream(edit words)
    }
    "status" => {
      if @status_interval is not none {
        fail Mistake { message: "there's already a 'status' line" }
      }

      words.require_word("every")
      @status_interval = parse_interval(words.next("an interval"))
    }
    "ask" => {
      if @ask_limit is not none { fail Mistake { message: "there's already an 'ask' line" } }
      @ask_limit = read_ask_limit(edit words)
    }
    other => fail unexpected(other, "router, receiver, receivers, zone, send, status, ask or drop")
  }

  words.require_end()
}

// This has to wait for the last line, since a zone covers sites that are declared after it.
fn Draft.check_zones(self) {
  network = @tree else return
  counts = network.member_counts()
  for zone, line_number in @zone_lines {
    if counts[zone] < 2 {
      message = "the zone '{network.name(zone)}' covers fewer than two members"
      fail InvalidScenario { line_number, message }
    }
  }
}

fn Draft.finish(self) -> Scenario {
  network = @tree else fail Mistake { message: "there's no 'source' line" }
  stream = @stream else fail Mistake { message: "there's no 'send' line" }
  status_interval = @status_interval else default_status_interval
  start = stream.start else (status_interval * warm_up_intervals)
  if start + stream.interval * (stream.count - 1) > end_of_time {
    fail Mistake { message: "the last packet would be sent after more than 100 years" }
  }

  Scenario {
    tree: network,
    packet_count: stream.count,
    packet_interval: stream.interval,
    start,
    status_interval,
    ask_limit: @ask_limit,
    rules: @rules,
  }
}

// NAME under PARENT DELAY
fn read_site(edit words: Words, edit network: Tree, role: Role) {
  name = words.name()
  parent = words.site_after("under", network)
  add_site(edit network, name, role, parent, parse_interval(words.next("a delay")))
}

// COUNT PREFIX under PARENT DELAY[..DELAY]
fn read_receivers(edit words: Words, edit network: Tree) {
  count = parse_number(words.next("a count"))
  prefix = words.name()
  parent = words.site_after("under", network)
  (nearest, farthest) = parse_range(words.next("a delay"), parse_interval)
  for index in 0..count {
    beyond = (farthest - nearest).micros().mul_div(index, max(count - 1, 1), :half_even)
      else panic("a part of a duration fits")
    add_site(edit network, "{prefix}{index + 1}", :member, parent, nearest + beyond * 1us)
  }
}

fn add_site(edit network: Tree, name: Str, role: Role, parent: NodeId, delay: Interval) {
  if network.find(name) is not none { fail Mistake { message: "the name '{name}' is taken" } }
  network.add(name, role, parent, delay)
}

// NAME
fn read_zone(edit words: Words, edit network: Tree) -> Zone {
  top = words.site(network)
  if top == source {
    fail Mistake { message: "the source's zone is already the whole group" }
  }

  if network.zones.has(top) {
    fail Mistake { message: "there's already a zone '{network.name(top)}'" }
  }

  network.add_zone(top)
  top
}

// COUNT every INTERVAL [from TIME]
fn read_stream(edit words: Words) -> Stream {
  count = parse_number(words.next("a count"))
  words.require_word("every")
  interval = parse_interval(words.next("an interval"))
  start: Time? = if words.accept("from") { parse_time(words.next("a time")) } else { none }
  Stream { count, interval, start }
}

// within TIME
fn read_ask_limit(edit words: Words) -> AskLimit {
  words.require_word("within")
  word = words.next("a time")
  AskLimit.of(parse_time(word)) else fail unexpected(word, "at least 1ms")
}

// KIND [PACKET[..PACKET]] from SITE to SITE [times COUNT | during TIME..TIME]
fn read_rule(edit words: Words, network: Tree, line_number: Int) -> Rule {
  kinds = "original, request, repair, status or all"
  word = words.next(kinds)
  kind = Kind.from_name(word)
  if kind is none and word != "all" { fail unexpected(word, kinds) }

  var packets: PacketRange? = none
  if kind != :status and words.peek() != "from" {
    (first, last) = parse_range(words.next("a packet or 'from'"), parse_number)
    packets = PacketRange { first, last }
  }

  from = words.site_after("from", network)
  to = words.site_after("to", network)
  if not network.are_neighbors(from, to) {
    fail Mistake { message: "no link joins '{network.name(from)}' and '{network.name(to)}'" }
  }

  Rule { line_number, from, to, kind, packets, extent: read_extent(edit words) }
}

fn read_extent(edit words: Words) -> Extent {
  if words.accept("times") { return :times(parse_number(words.next("a count"))) }
  if not words.accept("during") { return :times(1) }

  wanted = "a span of time such as 1s..2s"
  span = words.next(wanted)
  (start, end) = parse_range(span, parse_time)
  if start == end { fail unexpected(span, wanted) }
  :during(start, end)
}

// Reads LOW..HIGH, or one value that stands for both.
fn parse_range<T: Ordered + Plain>(word: Str, parse_end: fn(Str) -> T fails Mistake) -> (T, T) {
  (before, after) = word.cut_text("..")
  low = parse_end(before)
  high = parse_end(after else before)
  if high < low { fail Mistake { message: "the range '{word}' runs backward" } }
  (low, high)
}

fn parse_number(word: Str) -> Int {
  if word.to_int() is some(number) and number >= 1 { return number }
  fail unexpected(word, "a whole number above 0")
}

fn parse_time(word: Str) -> Time {
  if time.parse_duration(word) is some(duration) and 0s <= duration <= end_of_time {
    return duration
  }

  fail unexpected(word, "a time such as 20ms or 1.5s, of at most 100 years")
}

fn parse_interval(word: Str) -> Interval {
  Interval.of(parse_time(word)) else fail unexpected(word, "at least 1us")
}

fn unexpected(word: Str, wanted: Str) -> Mistake {
  Mistake { message: "expected {wanted}, but found '{word}'" }
}

// The words of one statement, and how many have been read.
type Words { all: List<Str>, position: Size = 0 }

fn Words.peek(self) -> Str? { @all.get(@position) }

fn Words.next(edit self, wanted: Str) -> Text {
  word: Text = @peek() else fail Mistake { message: "expected {wanted}, but the line ends" }
  @position += 1
  word
}

fn Words.accept(edit self, keyword: Str) -> Bool {
  if @peek() != keyword { return false }
  @position += 1
  true
}

fn Words.require_word(edit self, keyword: Str) {
  word = @next("'{keyword}'")
  if word != keyword { fail unexpected(word, "'{keyword}'") }
}

fn Words.require_end(self) {
  if @peek() is some(word) { fail unexpected(word, "the end of the line") }
}

fn Words.name(edit self) -> Text {
  word = @next("a name")
  if word.bytes.all(c => c.is_letter() or c.is_digit() or c is '-' | '_' | '.') { return word }
  fail unexpected(word, "a name made of ASCII letters, digits, '-', '_' and '.'")
}

fn Words.site_after(edit self, keyword: Str, network: Tree) -> NodeId {
  @require_word(keyword)
  @site(network)
}

fn Words.site(edit self, network: Tree) -> NodeId {
  name = @name()
  network.find(name) else fail Mistake { message: "no earlier line declares '{name}'" }
}
