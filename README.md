# Where the Cousin Fits

A command that passes simulated chromosomes down a family tree many times, and ranks where an
unplaced DNA match could belong.
