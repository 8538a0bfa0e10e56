// What the proofs need to know about the pieces. The build works out that it's all true.
import ./genome
import ./pieces { Piece, genome_words, piece_count, piece_length, piece_words }

// Where each chromosome's words start, and then where the last one's end.
pub const first_words: List<Int> = List.filled_by(23, chromosome => {
  genome.chromosome_lengths[..chromosome].sum(length => length.ceil_div(32))
})

// The chromosome that each of the genome's words is in.
pub const chromosomes: List<Int> =
  List.filled_by(genome_words, word => first_words.count(first => first <= word) - 1)

// The genome's words, in the order that the pieces have them.
pub const order: List<Int> = pieces.all.flat_map(piece => piece.words.map(word => Int(word)))

pub fn are_words_in_order() -> Bool {
  first_words.size == 23
    and chromosomes.size == genome_words
    and first_words[0] == 0
    and first_words[22] == genome_words
    and (every at, length in genome.chromosome_lengths {
      0 <= first_words[at] <= genome_words
        and first_words[at + 1] == first_words[at] + (length + 31) / 32
        and every word in first_words[at]..first_words[at + 1] { chromosomes.get(word) == at }
    })
    and every word, at in chromosomes {
      0 <= at < 22 and first_words[at] <= word < first_words[at + 1]
    }
}

// The chromosome of one of the genome's words, and the position in it where the word starts.
pub fn place_of(word: Int) -> (Int, Int) {
  chromosome = chromosomes.get(word) else return (0, 0)
  first = first_words.get(chromosome) else return (0, 0)
  if 0 <= first <= word { (chromosome, 32 * (word - first)) } else { (0, 0) }
}

// Where the link for the byte that starts at this position is, in its word of links.
pub fn link_place(at: Int) -> Int {
  require 0 <= at < 512

  at % 32 + 2 * (at / 32 % 4) + at / 128 % 2
}

pub fn has_window(piece: Piece, at: Int) -> Bool {
  0 <= at < piece_length and (piece.inside[at / 32] >> (at % 32)) & 1 == 1
}

// What the counting relies on. Two words of links have room for 64 bytes.
pub fn is_countable(piece: Piece) -> Bool {
  (every at in 0..6 { not has_window(piece, at) })
    and (every byte in 0..64 {
      ((piece.inside[piece_words + byte / 32] >> link_place(8 * byte)) & 1 == 1)
        == (has_window(piece, 8 * byte - 1) and has_window(piece, 8 * byte))
    })
    and every at in 0..piece_length {
      not has_window(piece, at)
        or has_window(piece, at + 1)
        or every later in at + 1..at - at % 8 + 8 { not has_window(piece, later) }
    }
}

// Whether the piece has each chromosome's words in order, and only has windows that are inside one.
pub fn is_in_order(piece: Piece) -> Bool {
  every at, word in piece.words {
    (chromosome, start) = place_of(word)
    word < genome_words
      and piece.is_first[at] == (start == 0)
      and (start == 0 or (at > 0 and place_of(piece.words[at - 1]) == (chromosome, start - 32)))
      and every bit in 0..32 {
        has_window(piece, 32 * at + bit)
          == (6 <= start + bit < (genome.chromosome_lengths.get(chromosome) else 0))
      }
  }
}

pub fn are_pieces_right() -> Bool {
  pieces.all.size == piece_count
    and order.size == genome_words
    and every index, piece in pieces.all {
      is_countable(piece)
        and is_in_order(piece)
        and every at, word in piece.words { order[piece_words * index + at] == word }
    }
}

fn has_each_once(words: [Int]) -> Bool {
  claim if result { is_permutation(words, range_list(0, words.size)) }

  sorted = words.sorted()
  if not (every at, word in sorted { word == at }) { return false }
  prove sorted == range_list(0, words.size)
  true
}

const is_checked: Bool = are_words_in_order() and are_pieces_right() and has_each_once(order)

pub proof fn is_right() {
  claim are_words_in_order() and are_pieces_right()
  claim is_permutation(order, range_list(0, genome_words))

  prove is_checked
}
