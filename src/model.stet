// Says what a pair's total is in one trial. The plain version and the lanes are each proved to give
// it, and neither shares any code with it.
import random
import ./genome
import ./inheritance { Sides, share }
import ./pedigree { Pair, Pedigree }

pub data Trial { seed: Int, number: u32 }

pub spec fn length_of(chromosome: Int) -> Int {
  claim result >= 0

  genome.chromosome_lengths.get(chromosome) else 0
}

// Each *word* of 32 cM gets one random number, and each chromosome starts a new word.
pub spec fn first_word(chromosome: Int) -> Int {
  claim result >= 0

  if chromosome <= 0 { return 0 }
  first_word(chromosome - 1) + (length_of(chromosome - 1) + 31) / 32
}

fn after_one(take rng: random.Rng) -> (random.Rng, u64) {
  number = rng.next()
  (rng, number)
}

// A strand's generator, after it has given the numbers for the words before this one.
pub spec fn generator(seed: i128, strand: Size, word: Int) -> random.Rng {
  if word <= 0 {
    random.stream(seed, strand)
  } else {
    after_one(generator(seed, strand, word - 1)).0
  }
}

pub spec fn salt(seed: i128, strand: Size, word: Int) -> u32 {
  u32.wrap(after_one(generator(seed, strand, word)).1)
}

pub spec fn hash(number: u32) -> u32 {
  first = (number ^ (number >> 16)) *% 0x21f0_aaad
  second = (first ^ (first >> 15)) *% 0x735a_2d97
  second ^ (second >> 15)
}

pub spec fn Trial.draw(self, strand: Size, word: Int) -> u32 {
  hash(hash(@number) ^ salt(@seed, strand, word))
}

// Each half of a draw picks one of the next 200 cM for a crossover. Two at one place cancel.
pub spec fn crosses_over(draw: u32, offset: Int) -> Bool {
  (Int(draw) % 32_768 * 200 / 32_768 == offset)
    != (Int(draw) / 65_536 % 32_768 * 200 / 32_768 == offset)
}

// A chromosome starts on a random side, and changes sides at each crossover.
pub spec fn Trial.took_second(self, strand: Size, chromosome: Int, position: Int) -> Bool {
  decreases position + 1

  if position < 0 { return @draw(strand, first_word(chromosome)) >= 0x8000_0000 }
  @took_second(strand, chromosome, position - 1)
    != crosses_over(@draw(strand, first_word(chromosome) + position / 32), position % 32)
}

pub spec fn Trial.sides(self, chromosome: Int, position: Int) -> Sides {
  opaque

  claim every strand: Size {
    result.of(strand) == @took_second(strand, chromosome, position)
  }

  strands = range_list(0, (1 << 56) + 1)
  Sides {
    took_second: strands.map(
      strand => Size.of(strand) is some(own) and @took_second(own, chromosome, position)
    ),
  }
}

// For each position of the chromosome, whether the pair has DNA in common there.
pub spec fn Trial.shared(self, family: Pedigree, pair: Pair, chromosome: Int) -> [Bool] {
  range_list(0, length_of(chromosome)).map(at => share(family, @sides(chromosome, at), pair))
}

// The number of shared positions in a row that come just before `end`.
pub spec fn stretch_before(shared: [Bool], end: Int) -> Int {
  claim 0 <= result <= max(end, 0)

  if 0 < end <= shared.size and shared[end - 1] { stretch_before(shared, end - 1) + 1 } else { 0 }
}

// The length of the stretches of 7 cM or more that come before `end`.
pub spec fn length_before(shared: [Bool], end: Int) -> Int {
  decreases end
  claim 0 <= result <= max(end, 0)

  if end <= 0 { return 0 }
  last = stretch_before(shared, end)
  length_before(shared, end - last - 1) + if last >= 7 { last } else { 0 }
}

// The cM that the pair shares on the first `count` chromosomes.
pub spec fn Trial.total_on(self, family: Pedigree, pair: Pair, count: Int) -> Int {
  if count <= 0 { return 0 }
  @total_on(family, pair, count - 1)
    + length_before(@shared(family, pair, count - 1), length_of(count - 1))
}

pub spec fn Trial.total(self, family: Pedigree, pair: Pair) -> Int { @total_on(family, pair, 22) }
