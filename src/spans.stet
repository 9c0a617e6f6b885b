// Finds the few among many spans of numbers that might hold a given one.

// A span is filed under one or two neighboring blocks, of the smallest power of two that will do.
// So it fills a good part of them, and a search meets few spans that aren't close to its number.
pub type SpanIndex {
  shifts: List<Shift> = [],                    // The sizes of block that are in use.
  ids: Map<(Shift, Int), List<Size>> = Map(),  // For each block, in rising order.
}

type Shift = Int where 0 <= it <= 62

pub fn SpanIndex.new() -> SpanIndex { SpanIndex {} }

// The span includes both ends. Each id has to be higher than the last.
pub fn SpanIndex.add(edit self, id: Size, first: Int, last: Int) {
  require 0 <= first <= last

  var shift: Shift = 0
  while (last >> shift) - (first >> shift) > 1 { shift += 1 }
  @shifts.push_unique(shift)
  for block in (first >> shift)..=(last >> shift) {
    @ids.get_or_insert((shift, block), []).push(id)
  }
}

// The lowest id that `accepts` takes, among the spans that hold the number and some that are near.
pub fn SpanIndex.lowest(self, number: Int, accepts: fn(Size) -> Bool) -> Size? {
  var lowest: Size? = none
  for shift in @shifts {
    ids = @ids.get((shift, number >> shift)) else continue
    id = ids.first_where(accepts) else continue
    lowest = min(lowest else id, id)
  }

  lowest
}
