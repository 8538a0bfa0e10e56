// What the bits of a row mean, and why the formulas work them out.
part of walk

// Whether a lane's bit is set at this position of the piece.
spec fn is_set(rows: [Row], k: Int, at: Int) -> Bool {
  0 <= k < lanes and 0 <= at and at / 32 < rows.size and has_bit32(rows[at / 32][k], at % 32)
}

spec fn word_in(signals: [SignalRows], track: Int, k: Int, word: Int) -> u32 {
  if 0 <= track < signals.size and 0 <= k < lanes and 0 <= word < piece_words {
    signals[track][word][k]
  } else {
    0
  }
}

spec fn bit_in(signals: [SignalRows], track: Int, k: Int, at: Int) -> Bool {
  0 <= track < signals.size and is_set(signals[track], k, at)
}

spec fn picked(pick: Pick, signals: [SignalRows], k: Int, at: Int) -> Bool {
  if bit_in(signals, pick.sides, k, at) {
    bit_in(signals, pick.second, k, at)
  } else {
    bit_in(signals, pick.first, k, at)
  }
}

// What a formula gives at one position.
spec fn output(formula: Formula, signals: [SignalRows], k: Int, at: Int) -> Bool {
  match formula {
    :itself(track) => bit_in(signals, track, k, at)
    :opposite(track) => not bit_in(signals, track, k, at)
    :same(a, b) => bit_in(signals, a, k, at) == bit_in(signals, b, k, at)
    :pick(pick) => picked(pick, signals, k, at)
    :aligned(pick, other) => picked(pick, signals, k, at)
      and bit_in(signals, pick.sides, k, at) == bit_in(signals, other, k, at)
    :crossed(pick, other) => picked(pick, signals, k, at)
      and bit_in(signals, pick.sides, k, at) != bit_in(signals, other, k, at)
  }
}

spec fn picked_word(pick: Pick, signals: [SignalRows], k: Int, word: Int) -> u32 {
  sides = word_in(signals, pick.sides, k, word)
  (word_in(signals, pick.first, k, word) & ~sides)
    | (word_in(signals, pick.second, k, word) & sides)
}

spec fn differences(a: Int, b: Int, signals: [SignalRows], k: Int, word: Int) -> u32 {
  word_in(signals, a, k, word) ^ word_in(signals, b, k, word)
}

// What a formula gives for 32 positions.
spec fn output_word(formula: Formula, signals: [SignalRows], k: Int, word: Int) -> u32 {
  match formula {
    :itself(track) => word_in(signals, track, k, word)
    :opposite(track) => ~word_in(signals, track, k, word)
    :same(a, b) => ~differences(a, b, signals, k, word)
    :pick(pick) => picked_word(pick, signals, k, word)
    :aligned(pick, other) =>
      picked_word(pick, signals, k, word) & ~differences(pick.sides, other, signals, k, word)
    :crossed(pick, other) =>
      picked_word(pick, signals, k, word) & differences(pick.sides, other, signals, k, word)
  }
}

proof fn output_words_are_right(formula: Formula, signals: [SignalRows]) {
  claim every k in 0..lanes {
    every at in 0..piece_length {
      has_bit32(output_word(formula, signals, k, at / 32), at % 32)
        == output(formula, signals, k, at)
    }
  }
}
