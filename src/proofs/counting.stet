// Why counting windows and links a byte at a time gives the length of the stretches.
part of walk

// What `add_shared` adds up.

spec fn byte_of(word: u32, byte: Int) -> u8 {
  require 0 <= byte < 4

  u8.wrap(word >> (8 * byte))
}

spec fn byte_in(rows: WindowRows, k: Int, byte: Int, word: Int) -> u8 {
  if 0 <= k < lanes and 0 <= byte < 4 and 0 <= word < window_words {
    byte_of(rows[word][k], byte)
  } else {
    0
  }
}

spec fn length_of(windows: u8) -> Int {
  claim 0 <= result <= 14

  if windows == 0 { 0 } else { windows.count_ones() + 6 }
}

// One byte's lengths, over the first `words` words.
spec fn lengths_in(rows: WindowRows, k: Int, byte: Int, words: Int) -> Int {
  claim 0 <= result <= 14 * max(words, 0)

  if words <= 0 { return 0 }
  lengths_in(rows, k, byte, words - 1) + length_of(byte_in(rows, k, byte, words - 1))
}

// One byte's links, over the first `words` words of links.
spec fn links_in(rows: WindowRows, k: Int, byte: Int, words: Int) -> Int {
  claim 0 <= result <= 16

  (if words >= 1 { byte_in(rows, k, byte, piece_words).count_ones() } else { 0 })
    + (if words >= 2 { byte_in(rows, k, byte, piece_words + 1).count_ones() } else { 0 })
}

spec fn column(rows: WindowRows, k: Int, byte: Int) -> Int {
  lengths_in(rows, k, byte, piece_words) - 6 * links_in(rows, k, byte, 2)
}

spec fn tally(rows: WindowRows, k: Int) -> Int {
  column(rows, k, 0) + column(rows, k, 1) + column(rows, k, 2) + column(rows, k, 3)
}

proof fn the_table_is_right() {
  claim every windows: u8 {
    length_by_windows[windows.count_ones()] == length_of(windows)
  }
}

spec fn is_common(rows: WindowRows, a: WindowRows, b: WindowRows) -> Bool {
  every word in 0..window_words {
    every k in 0..lanes { rows[word][k] == a[word][k] & b[word][k] }
  }
}

// What it should be.

spec fn counts(piece: Piece, signal: [Bool], at: Int) -> Bool {
  layout.has_window(piece, at) and is_window(signal, at)
}

// A stretch adds 7 cM at its first window, and 1 cM at each of the others.
spec fn gain(is_counted: Bool, was_counted: Bool) -> Int {
  if not is_counted { 0 } else if was_counted { 1 } else { 7 }
}

// The cM in the stretches, up to this position of the piece.
spec fn length_up_to(piece: Piece, signal: [Bool], end: Int) -> Int {
  claim 0 <= result <= 7 * max(end, 0)

  if end <= 0 { return 0 }
  length_up_to(piece, signal, end - 1)
    + gain(counts(piece, signal, end - 1), counts(piece, signal, end - 2))
}

// Whether the rows have just the signal's windows and links that are inside a chromosome.
spec fn are_counted(rows: WindowRows, k: Int, piece: Piece, signal: [Bool]) -> Bool {
  signal.size == piece_length
    and (every at in 0..piece_length { is_set(rows, k, at) == counts(piece, signal, at) })
    and every byte in 0..64 {
      is_linked(rows, k, 8 * byte)
        == (counts(piece, signal, 8 * byte - 1) and counts(piece, signal, 8 * byte))
    }
}

spec fn is_on(byte: u8, bit: Int) -> Bool { 0 <= bit < 8 and (byte >> bit) & 1 == 1 }

spec fn has_no_gap(byte: u8) -> Bool {
  every last in 0..8 {
    every first in 0..8 {
      if first + 1 < last and is_on(byte, first) and is_on(byte, last) { is_on(byte, first + 1) }
    }
  }
}

proof fn one_stretch(byte: u8, was_counted: Bool) {
  require has_no_gap(byte)
  claim length_of(byte) - 6 * Int(was_counted and is_on(byte, 0))
    == gain(is_on(byte, 0), was_counted)
      + gain(is_on(byte, 1), is_on(byte, 0))
      + gain(is_on(byte, 2), is_on(byte, 1))
      + gain(is_on(byte, 3), is_on(byte, 2))
      + gain(is_on(byte, 4), is_on(byte, 3))
      + gain(is_on(byte, 5), is_on(byte, 4))
      + gain(is_on(byte, 6), is_on(byte, 5))
      + gain(is_on(byte, 7), is_on(byte, 6))
}

proof fn byte_adds_its_length(
  rows: WindowRows,
  k: Int,
  piece: Piece,
  signal: [Bool],
  word: Int,
  byte: Int,
) {
  require 0 <= k < lanes, 0 <= word < piece_words, 0 <= byte < 4
  require layout.is_countable(piece), are_counted(rows, k, piece, signal)
  claim length_up_to(piece, signal, 32 * word + 8 * byte + 8)
    == length_up_to(piece, signal, 32 * word + 8 * byte)
      + length_of(byte_in(rows, k, byte, word))
      - 6 * Int(is_linked(rows, k, 32 * word + 8 * byte))

  (start, windows) = (32 * word + 8 * byte, byte_in(rows, k, byte, word))
  prove every bit in 0..8 { is_on(windows, bit) == counts(piece, signal, start + bit) }

  // Two windows in one byte overlap or touch, so every window between them is set too.
  prove every last in 0..8 {
    every first in 0..8 {
      if first + 1 < last and is_on(windows, first) and is_on(windows, last) {
        is_on(windows, first + 1)
      }
    }
  }

  one_stretch(windows, counts(piece, signal, start - 1))
}

// The links of one byte of each of the first `words` words.
spec fn links_up_to(rows: WindowRows, k: Int, byte: Int, words: Int) -> Int {
  if words <= 0 { return 0 }
  links_up_to(rows, k, byte, words - 1) + Int(is_linked(rows, k, 32 * (words - 1) + 8 * byte))
}

proof fn eight_words_share_a_byte(rows: WindowRows, k: Int, byte: Int, half: Int) {
  require 0 <= k < lanes, 0 <= byte < 4, 0 <= half < 2
  claim links_up_to(rows, k, byte, 8 * half + 8)
    == links_up_to(rows, k, byte, 8 * half)
      + byte_in(rows, k, byte, piece_words + half).count_ones()

  links = byte_in(rows, k, byte, piece_words + half)

  prove every word in 0..8 {
    links_up_to(rows, k, byte, 8 * half + word + 1)
      == links_up_to(rows, k, byte, 8 * half + word) + Int(is_on(links, 2 * (word % 4) + word / 4))
  }
}

spec fn column_up_to(rows: WindowRows, k: Int, byte: Int, words: Int) -> Int {
  lengths_in(rows, k, byte, words) - 6 * links_up_to(rows, k, byte, words)
}

proof fn words_add_their_lengths(
  rows: WindowRows,
  k: Int,
  piece: Piece,
  signal: [Bool],
  words: Int,
) {
  require 0 <= k < lanes,
    0 <= words <= piece_words,
    layout.is_countable(piece),
    are_counted(rows, k, piece, signal)
  decreases words
  claim length_up_to(piece, signal, 32 * words)
    == column_up_to(rows, k, 0, words)
      + column_up_to(rows, k, 1, words)
      + column_up_to(rows, k, 2, words)
      + column_up_to(rows, k, 3, words)

  if words > 0 {
    words_add_their_lengths(rows, k, piece, signal, words - 1)
    byte_adds_its_length(rows, k, piece, signal, words - 1, 0)
    byte_adds_its_length(rows, k, piece, signal, words - 1, 1)
    byte_adds_its_length(rows, k, piece, signal, words - 1, 2)
    byte_adds_its_length(rows, k, piece, signal, words - 1, 3)
  }
}

proof fn tally_is_the_length(rows: WindowRows, k: Int, piece: Piece, signal: [Bool]) {
  require 0 <= k < lanes, layout.is_countable(piece), are_counted(rows, k, piece, signal)
  claim tally(rows, k) == length_up_to(piece, signal, piece_length)

  words_add_their_lengths(rows, k, piece, signal, piece_words)
  prove every byte in 0..4 {
    column(rows, k, byte) == column_up_to(rows, k, byte, piece_words)
  } by {
    eight_words_share_a_byte(rows, k, byte, 0)
    eight_words_share_a_byte(rows, k, byte, 1)
    prove not is_linked(rows, k, 8 * (60 + byte))
  }
}
