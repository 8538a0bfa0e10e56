// Cuts the genome into pieces of the same size, so that one piece of code can walk along them all.
//
// A word has a bit for each of 32 positions, and each chromosome starts a new word. A piece is made
// of whole chromosomes, so nothing is carried from one piece to the next.
import ./genome

pub const word_length = 32  // cM
pub const piece_words = 15
pub const piece_length = piece_words * word_length
pub const piece_count = 8
pub const genome_words = 120

// A shared stretch counts from this many cM.
pub const window_length = 7

// Windows are counted a byte at a time. After their words come two more, with a *link* for each
// byte, which is set if its first position continues a stretch from the byte before.
pub const window_words = 17

pub data Piece {
  words: [u8; piece_words],       // where each word comes in the genome
  is_first: [Bool; piece_words],  // whether it starts a chromosome
  inside: [u32; window_words],    // the windows and links that lie within one chromosome
}

const chromosomes_by_piece: List<List<Int>> = [
  [0, 5],
  [1, 6],
  [2, 12, 13],
  [3, 17, 18],
  [4, 7, 20],
  [8, 9, 21],
  [11, 10, 19],
  [14, 15, 16],
]

fn words_in(length: Int) -> Int { length.ceil_div(word_length) }

fn piece_of(chromosomes: [Int]) -> Piece {
  var piece = Piece {
    words: [0; piece_words],
    is_first: [false; piece_words],
    inside: [0; window_words],
  }

  var start = 0
  for chromosome in chromosomes {
    length = genome.chromosome_lengths[chromosome]
    earlier = genome.chromosome_lengths[..chromosome].sum(other => words_in(other))
    piece.is_first[start] = true
    for word in 0..words_in(length) { piece.words[start + word] = u8(earlier + word) }

    for position in window_length - 1..length {
      (word, bit) = (start + position / word_length, position % word_length)
      piece.inside[word] |= u32(1) << bit
      if bit % 8 == 0 {
        piece.inside[piece_words + word / 8] |= u32(1) << (bit + link_bit(word))
      }
    }

    start += words_in(length)
  }

  piece
}

// The bit of each byte that a word's links are kept in. Eight words share one word of links.
fn link_bit(word: Int) -> Int { 2 * (word % 4) + word / 4 % 2 }

pub const all: List<Piece> = chromosomes_by_piece.map(chromosomes => piece_of(chromosomes))

test "the pieces have each of the genome's words once" {
  expect all.size == piece_count
  expect genome.chromosome_lengths.sum(length => words_in(length)) == genome_words
  expect all.flat_map(piece => piece.words.list()).sorted()
    == List.filled_by(genome_words, word => u8(word))
}
