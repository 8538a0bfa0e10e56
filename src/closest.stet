// Keeps the trials that have the smallest distances. Of two that are as close, the earlier wins.
import ./walk { Trial }

// The bits of a distance, and then the trial. With an F64 in it, this would be padded to 16 bytes.
type Entry = [u32; 3]

fn entry_for(trial: Trial, distance: F64) -> Entry {
  bits = distance.bits()
  [u32(bits >> 32), u32.wrap(bits), trial]
}

inline fn bits_of(entry: Entry) -> u64 { (u64(entry[0]) << 32) | u64(entry[1]) }

// Floats that aren't negative are in the same order as their bits.
inline fn is_further(a: Entry, b: Entry) -> Bool {
  if bits_of(a) == bits_of(b) { a[2] > b[2] } else { bits_of(a) > bits_of(b) }
}

// New entries wait to be merged in together. A heap would miss the cache for each of them.
pub type Closest {
  size: Size,
  kept: List<Entry> = [],  // closest first
  waiting: List<Entry> = [],
  cutoff: F64 = F64.infinity(),
}

fn Closest.max_waiting(self) -> Size { @size.ceil_div(16) }

pub fn Closest.new(size: Size) -> Closest {
  require size > 0

  var closest = Closest { size }
  closest.kept.reserve_exact(size)
  closest.waiting.reserve_exact(closest.max_waiting())
  closest
}

// Trials have to be added in order.
pub inline fn Closest.add(edit self, trial: Trial, distance: F64) {
  if distance >= @cutoff { return }
  @waiting.push(entry_for(trial, distance))
  if @waiting.size == @max_waiting() { @merge() }
}

// Merges from the far end, so that it needs no other space.
fn Closest.merge(edit self) {
  @waiting.sort_with((a, b) => is_further(b, a))
  var unmoved = @kept.size
  @kept.grow_to(min(@size, unmoved + @waiting.size), [0; 3])
  edit kept = @kept[..]
  for before, entry in reverse @waiting {
    while unmoved > 0 and is_further(kept[unmoved - 1], entry) {
      if unmoved + before < kept.size { kept[unmoved + before] = kept[unmoved - 1] }
      unmoved -= 1
    }

    if unmoved + before < kept.size { kept[unmoved + before] = entry }
  }

  @waiting.clear()
  if @kept.size == @size { @cutoff = F64.from_bits(bits_of(@kept[@size - 1])) }
}

// Returns the closest first.
pub fn Closest.into_trials(take self) -> List<Trial> {
  @merge()
  @kept.map(entry => entry[2])
}

test "keeps the first of the trials when they're sorted by distance" (drawn: [u8; 300], size: u8) {
  (kinds, step) = each((4, 0.1), (256, 1e-9), (256, 1000.0))
  distances = drawn.map(n => F64(Int(n) % kinds) * step)
  count = 1 + Int(size) * 2
  var closest = Closest(count)
  for trial, distance in distances { closest.add(Trial(trial), distance) }

  all = List.filled_by(distances.size, trial => Trial(trial))
  expect closest.into_trials() == all.sorted_by(trial => distances[trial]).first_items(count)
}
