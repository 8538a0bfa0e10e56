// Counts how many trials shared each number of cM with one relative.
import ./walk { Totals, lanes }

// The cM that one relative shared in the middle 99% of the trials.
pub data Range { low: Int, median: Int, high: Int }

// The list ends with the highest total so far. A count can only overflow if each of 2^32 trials had
// the same total. Then it's the last count, which is never read.
pub type Histogram { counts: List<u32> = [] }

pub fn Histogram.new() -> Histogram { Histogram {} }

fn Histogram.add_slowly(edit self, totals: [u16]) {
  for total in totals {
    if total >= @counts.size {
      @counts.reserve_exact(total + 1 - @counts.size)
      @counts.grow_to(Int(total) + 1, 0)
    }

    @counts[total] +%= 1
  }
}

// Adds the first `used` of the totals.
pub inline fn Histogram.add(edit self, totals: Totals, used: Size) {
  require used <= lanes

  var highest: u16 = 0
  for k in 0..lanes { highest = max(highest, totals[k]) }
  if used < lanes or highest >= @counts.size { return @add_slowly(totals[..used]) }

  edit counts = @counts[..]
  for k in 0..lanes { counts[totals[k]] +%= 1 }
}

// Returns the total at this index of the sorted totals.
fn Histogram.nth_smallest(self, index: Int) -> Int {
  require not @counts.is_empty()

  highest = @counts.size - 1
  var seen = 0
  for total, count in @counts[..highest] {
    seen += count
    if seen > index { return total }
  }

  highest
}

// `trials` is the number of totals that were added.
pub fn Histogram.range(self, trials: Int) -> Range {
  tail = trials / 200
  Range {
    low: @nth_smallest(tail),
    median: @nth_smallest(trials / 2),
    high: @nth_smallest(trials - 1 - tail),
  }
}

test "the range is that of the sorted totals" (drawn: [u8; 410], step: u8) {
  totals = drawn.map(n => u16(n) * u16(step % 14))
  var histogram = Histogram()
  for part in totals.chunks(lanes) {
    var batch = [u16(3538); lanes]
    batch[..part.size].copy_from(part)
    histogram.add(batch, part.size)
  }

  sorted = totals.sorted()
  expect histogram.range(410) == Range { low: sorted[2], median: sorted[205], high: sorted[407] }
}

test "2^32 trials can all have the same total" {
  var histogram = Histogram { counts: [0, 0, u32.max_value() - 15] }
  histogram.add([2; lanes], lanes)
  expect histogram.range(1 << 32) == Range { low: 2, median: 2, high: 2 }
}
