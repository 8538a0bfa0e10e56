// Why `store_windows` finds the ends of 7 positions in a row, and the links between bytes.
part of walk

// Whether this position and the 6 before it are all set.
spec fn is_window(signal: [Bool], at: Int) -> Bool {
  6 <= at < signal.size
    and signal[at]
    and signal[at - 1]
    and signal[at - 2]
    and signal[at - 3]
    and signal[at - 4]
    and signal[at - 5]
    and signal[at - 6]
}

// Whether the link is set for the byte that starts at this position.
spec fn is_linked(rows: WindowRows, k: Int, at: Int) -> Bool {
  0 <= k < lanes
    and 0 <= at < 512
    and has_bit32(rows[piece_words + at / 256][k], layout.link_place(at))
}

// Nothing is said of the first few positions, whose windows would start before the piece.
spec fn are_windows(rows: WindowRows, k: Int, signal: [Bool]) -> Bool {
  signal.size == piece_length
    and (every at in 6..piece_length { is_set(rows, k, at) == is_window(signal, at) })
    and every byte in 1..piece_length / 8 {
      is_linked(rows, k, 8 * byte)
        == (is_window(signal, 8 * byte - 1) and is_window(signal, 8 * byte))
    }
}

spec fn outputs(formula: Formula, signals: [SignalRows], k: Int) -> [Bool] {
  range_list(0, piece_length).map(at => output(formula, signals, k, at))
}

// One lane of a signal, and the words that `store_windows` works out from it.
spec data Words { signal: List<u32>, is_inverted: Bool }

spec fn words_of(formula: Formula, signals: [SignalRows], k: Int) -> Words {
  Words {
    signal: range_list(0, piece_words).map(word => output_word(formula, signals, k, word)),
    is_inverted: formula is :opposite(_) | :same(_, _),
  }
}

spec fn Words.raw(self, word: Int) -> u32 {
  own = @signal.get(word) else return 0
  if @is_inverted { ~own } else { own }
}

spec fn Words.run1(self, word: Int) -> u32 {
  if @is_inverted { ~@raw(word) } else { @raw(word) }
}

spec fn Words.run2(self, word: Int) -> u32 {
  if word < 0 { 0 } else { joined(@run1(word), @run1(word - 1), 1) }
}

spec fn Words.run4(self, word: Int) -> u32 {
  if word < 0 { 0 } else { joined(@run2(word), @run2(word - 1), 2) }
}

spec fn Words.run7(self, word: Int) -> u32 {
  if word < 0 { 0 } else { joined(@run4(word), @run4(word - 1), 3) }
}

spec fn joined(word: u32, before: u32, count: Int) -> u32 {
  require 0 < count < 32

  word & ((word <<% count) | (before >> (32 - count)))
}

proof fn joins_bits(word: u32, before: u32, count: Int, bit: Int) {
  require 1 <= count <= 3, 0 <= bit < 32
  claim has_bit32(joined(word, before, count), bit)
    == (has_bit32(word, bit)
      and if bit >= count {
        has_bit32(word, bit - count)
      } else {
        has_bit32(before, bit + 32 - count)
      })
}

// Whether a row of edges has the windows on each side of the start of each of this word's bytes.
spec fn Words.has_edges(self, edges: u32, word: Int) -> Bool {
  word >= 0 and has_edges(edges, @run7(word), @run7(word - 1), word % 4)
}

spec fn in_slot(edges: u32, slot: Int) -> u32 {
  require 0 <= slot < 4

  (edges >> (2 * slot)) & 0x0303_0303
}

spec fn has_edges(edges: u32, windows: u32, before: u32, slot: Int) -> Bool {
  require 0 <= slot < 4

  in_slot(edges, slot) == ((windows <<% 1) | (before >> 31)) & 0x0303_0303
}

proof fn runs_are_windows(words: Words, signal: [Bool]) {
  require words.signal.size == piece_words, signal.size == piece_length
  require every at in 0..piece_length { has_bit32(words.signal[at / 32], at % 32) == signal[at] }
  claim every at in 6..piece_length {
    has_bit32(words.run7(at / 32), at % 32) == is_window(signal, at)
  } by {
    joins_bits(words.run4(at / 32), words.run4(at / 32 - 1), 3, at % 32)
    runs_of_four(words, signal, at)
    runs_of_four(words, signal, at - 3)
  }
}

proof fn runs_of_four(words: Words, signal: [Bool], at: Int) {
  require words.signal.size == piece_words, signal.size == piece_length, 3 <= at < piece_length
  require every own in 0..piece_length {
    has_bit32(words.signal[own / 32], own % 32) == signal[own]
  }

  claim has_bit32(words.run4(at / 32), at % 32)
    == (signal[at] and signal[at - 1] and signal[at - 2] and signal[at - 3])

  joins_bits(words.run2(at / 32), words.run2(at / 32 - 1), 2, at % 32)
  runs_of_two(words, signal, at)
  runs_of_two(words, signal, at - 2)
}

proof fn runs_of_two(words: Words, signal: [Bool], at: Int) {
  require words.signal.size == piece_words, signal.size == piece_length, 1 <= at < piece_length
  require every own in 0..piece_length {
    has_bit32(words.signal[own / 32], own % 32) == signal[own]
  }

  claim has_bit32(words.run2(at / 32), at % 32) == (signal[at] and signal[at - 1])

  joins_bits(words.run1(at / 32), words.run1(at / 32 - 1), 1, at % 32)
}

spec fn links_of(even: u32, odd: u32) -> u32 {
  (even & (even >> 1) & 0x5555_5555) | (odd & (odd <<% 1) & 0xaaaa_aaaa)
}

proof fn edge_makes_link(
  even: u32,
  odd: u32,
  windows: u32,
  before: u32,
  slot: Int,
  side: Int,
  byte: Int,
) {
  require 0 <= slot < 4, 0 <= side < 2, 0 <= byte < 4
  require has_edges(if side == 0 { even } else { odd }, windows, before, slot)
  claim has_bit32(links_of(even, odd), 8 * byte + 2 * slot + side)
    == (has_bit32(windows, 8 * byte)
      and if byte == 0 { has_bit32(before, 31) } else { has_bit32(windows, 8 * byte - 1) })
}

proof fn edges_make_links(words: Words, edges: [Row; 4], track: WindowRows, k: Int) {
  require 0 <= k < lanes
  require every word in 0..piece_words { words.has_edges(edges[word / 4][k], word) }
  require every half in 0..2 {
    track[piece_words + half][k] == links_of(edges[2 * half][k], edges[2 * half + 1][k])
  }

  claim every byte in 1..piece_length / 8 {
    is_linked(track, k, 8 * byte)
      == (has_bit32(words.run7(8 * byte / 32), 8 * byte % 32)
        and has_bit32(words.run7((8 * byte - 1) / 32), (8 * byte - 1) % 32))
  } by {
    (word, half) = (byte / 4, byte / 32)
    edge_makes_link(
      edges[2 * half][k],
      edges[2 * half + 1][k],
      words.run7(word),
      words.run7(word - 1),
      word % 4,
      word / 4 % 2,
      byte % 4,
    )
  }
}

// Whether a lane's runs are those of the next word.
spec fn Runs.follows(self, before: Runs, k: Int, word: Int, raw: u32, is_inverted: Bool) -> Bool {
  require 0 <= k < lanes, 0 <= word < piece_words

  @run1[k] == raw
    and @run2[k]
      == (if is_inverted {
        joined(~raw, ~before.run1[k], 1)
      } else {
        joined(raw, before.run1[k], 1)
      })
    and @run4[k] == joined(@run2[k], before.run2[k], 2)
    and @run7[k] == joined(@run4[k], before.run4[k], 3)
    and has_edges(@edges[word / 4][k], @run7[k], before.run7[k], word % 4)
    and (every row in 0..word / 4 { @edges[row][k] == before.edges[row][k] })
    and every slot in 0..word % 4 {
      in_slot(@edges[word / 4][k], slot) == in_slot(before.edges[word / 4][k], slot)
    }
}

// Whether the first `done` words have been added, and their windows stored.
spec fn Runs.has_reached(self, words: [Words], done: Int, track: WindowRows) -> Bool {
  opaque

  words.size == lanes and 0 <= done <= piece_words and every k in 0..lanes {
    words[k].raw(done - 1) == @run1[k]
      and words[k].run2(done - 1) == @run2[k]
      and words[k].run4(done - 1) == @run4[k]
      and words[k].run7(done - 1) == @run7[k]
      and every word in 0..done {
        track[word][k] == words[k].run7(word) and words[k].has_edges(@edges[word / 4][k], word)
      }
  }
}

proof fn reaches_next_word(
  runs: Runs,
  before: Runs,
  words: [Words],
  word: Int,
  track: WindowRows,
  stored: WindowRows,
) {
  require before.has_reached(words, word, stored), word < piece_words
  require every k in 0..lanes {
    runs.follows(before, k, word, words[k].raw(word), words[k].is_inverted)
  }

  require track[word] == runs.run7, every earlier in 0..word { track[earlier] == stored[earlier] }
  claim runs.has_reached(words, word + 1, track)

  prove every k in 0..lanes {
    every earlier in 0..word { words[k].has_edges(runs.edges[earlier / 4][k], earlier) }
  }
}

proof fn ends_with_windows(
  runs: Runs,
  formula: Formula,
  signals: [SignalRows],
  stored: WindowRows,
  track: WindowRows,
) {
  require runs.has_reached(
    range_list(0, lanes).map(k => words_of(formula, signals, k)),
    piece_words,
    stored,
  )
  require every word in 0..piece_words { track[word] == stored[word] }
  require every k in 0..lanes {
    every half in 0..2 {
      track[piece_words + half][k] == links_of(runs.edges[2 * half][k], runs.edges[2 * half + 1][k])
    }
  }

  claim every k in 0..lanes { are_windows(track, k, outputs(formula, signals, k)) } by {
    words = words_of(formula, signals, k)
    prove every word in 0..piece_words { track[word][k] == words.run7(word) }
    output_words_are_right(formula, signals)
    runs_are_windows(words, outputs(formula, signals, k))
    edges_make_links(words, runs.edges, track, k)
  }
}
