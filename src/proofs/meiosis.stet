// Why the lanes take the sides that the model does.
part of walk

spec fn are_salts(salts: [Salts], seed: i128, meioses: [Size], index: Int) -> Bool {
  0 <= index < pieces.all.size and salts.size == meioses.size and every meiosis, strand in meioses {
    every at, word in pieces.all[index].words {
      salts[meiosis][at] == fold(model.salt(seed, strand, word))
    }
  }
}

spec fn unfinished_draw(key: u32, salt: u32) -> u32 {
  opaque

  spread((key ^ salt) *% 0x21f0_aaad) *% 0x735a_2d97
}

spec fn switches_of(draw: u32) -> u32 {
  opaque

  after_crossover(spot(u16(draw & 0x7fff))) ^ after_crossover(spot(u16((draw >> 16) & 0x7fff)))
}

// The sides along a word, given the side before it.
spec fn sides_after(before: Bool, draw: u32) -> u32 {
  opaque

  (if before { u32.max_value() } else { 0 }) ^ switches_of(draw)
}

spec fn side_before(rows: SignalRows, k: Int, word: Int, unfinished: u32, piece: Piece) -> Bool {
  require 0 <= k < lanes, 0 <= word < piece_words

  (if word == 0 or piece.is_first[word] { unfinished } else { rows[word - 1][k] }) >= 0x8000_0000
}

spec fn is_drawn(
  rows: SignalRows,
  k: Int,
  word: Int,
  key: u32,
  salts: Salts,
  piece: Piece,
) -> Bool {
  require 0 <= k < lanes, 0 <= word < piece_words

  unfinished = unfinished_draw(key, salts[word])
  rows[word][k] == sides_after(side_before(rows, k, word, unfinished, piece), spread(unfinished))
}

proof fn draws_agree(trial: model.Trial, strand: Size, word: Int) {
  claim spread(unfinished_draw(key_of(trial.number), fold(model.salt(trial.seed, strand, word))))
    == trial.draw(strand, word)

  (hashed, salt) = (model.hash(trial.number), model.salt(trial.seed, strand, word))
  prove fold(hashed) ^ fold(salt) == fold(hashed ^ salt)
}

proof fn sides_change_at_crossovers(before: Bool, draw: u32, bit: Int) {
  require 0 <= bit < 32
  claim has_bit32(sides_after(before, draw), bit)
    == (model.crosses_over(draw, bit)
      != if bit == 0 { before } else { has_bit32(sides_after(before, draw), bit - 1) })

  prove spot(u16(draw & 0x7fff)) == Int(draw) % 32_768 * 200 / 32_768
  prove spot(u16((draw >> 16) & 0x7fff)) == Int(draw) / 65_536 % 32_768 * 200 / 32_768
}

// The chromosome that a position of the piece is in, and where in it.
spec fn place_in(piece: Piece, at: Int) -> (Int, Int) {
  require 0 <= at < piece_length

  (chromosome, start) = layout.place_of(piece.words[at / 32])
  (chromosome, start + at % 32)
}

proof fn first_words_agree(chromosome: Int) {
  require 0 <= chromosome <= 22, layout.are_words_in_order()
  decreases chromosome
  claim model.first_word(chromosome) == layout.first_words[chromosome]

  if chromosome > 0 { first_words_agree(chromosome - 1) }
}

proof fn place_is_in_word(word: Int) {
  require 0 <= word < genome_words
  claim layout.place_of(word).1 == 32 * (word - model.first_word(layout.place_of(word).0))
    and layout.place_of(word).1 >= 0

  first_words_agree(layout.chromosomes[word])
}

proof fn sides_agree(
  rows: SignalRows,
  k: Int,
  salts: Salts,
  piece: Piece,
  trial: model.Trial,
  strand: Size,
  at: Int,
) {
  require 0 <= k < lanes, 0 <= at < piece_length, layout.is_in_order(piece)
  require every own, word in piece.words {
    salts[own] == fold(model.salt(trial.seed, strand, word))
  }

  require every word in 0..piece_words {
    is_drawn(rows, k, word, key_of(trial.number), salts, piece)
  }

  decreases at
  claim is_set(rows, k, at)
    == trial.took_second(strand, place_in(piece, at).0, place_in(piece, at).1)

  word = at / 32
  draw = trial.draw(strand, piece.words[word])
  unfinished = unfinished_draw(key_of(trial.number), salts[word])
  before = side_before(rows, k, word, unfinished, piece)
  draws_agree(trial, strand, piece.words[word])
  prove rows[word][k] == sides_after(before, draw)
  place_is_in_word(piece.words[word])
  sides_change_at_crossovers(before, draw, at % 32)
  prove (unfinished >= 0x8000_0000) == (spread(unfinished) >= 0x8000_0000)
  if word > 0 {
    prove has_bit32(rows[word - 1][k], 31) == (rows[word - 1][k] >= 0x8000_0000)
  }

  if at > 0 { sides_agree(rows, k, salts, piece, trial, strand, at - 1) }
}
