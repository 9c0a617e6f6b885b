import random

test "a search finds what a plain one does, among spans of every size" (seed: u32) {
  var rng = random.new(seed), index = SpanIndex(), spans = List<(Int, Int)>()
  base = [0, 1000, Int.max_value() - 512][rng.below(3)]
  for id in 0..40 {
    first = base + rng.below(256)
    last = first + rng.below(1 << rng.below(9))
    spans.push((first, last))
    index.add(id, first, last)
  }

  for number in base..=base + 512 {
    expect index.lowest(number, id => spans[id].0 <= number <= spans[id].1)
      == spans.find_where(span => span.0 <= number <= span.1)
  }
}

test "a span may hold every number" {
  var index = SpanIndex()
  index.add(7, 0, Int.max_value())
  expect index.lowest(each(0, 5, Int.max_value()), _ => true) == 7
}

test "a search meets no span that's farther away than three times its length" (
  first: u16,
  more: u8,
) {
  var index = SpanIndex()
  (last, reach) = (Int(first) + more, (Int(more) + 1) * 3)
  index.add(0, first, last)
  expect index.lowest(each(first - reach, last + reach), _ => true) is none
}
