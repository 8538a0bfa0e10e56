// The 22 autosomes, measured in centimorgans (cM). The simulation has one position for each cM.

// These are rounded lengths, averaged over both sexes.
pub const chromosome_lengths: [Int; 22] = [
  284, 269, 223, 214, 204, 192, 187, 168, 166, 181, 158,
  175, 126, 119, 141, 134, 129, 117, 108, 108, 62, 73,
]

pub const length = 3538

expect chromosome_lengths.sum() == length
