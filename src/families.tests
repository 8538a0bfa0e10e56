// Files, and the starts of files, that the tests of several modules use.
import ./helpers { DrawnTree, tree_text }

pub const this_year = 2027

// It has no `place` lines.
pub const eves_family = """
  woman Ada, born 1900
  man Bert, born 1900
  woman Cora, born 1925, child of Ada and Bert
  man Dan, born 1928, child of Ada and Bert
  woman Eve, born 1950, child of Cora, shares 880
  match Robin, born 1960

  """

// Robin is Eve's first cousin, as a child of Dan or of Sid.
pub const two_uncles = """
  woman Ada
  man Bert
  woman Cora, child of Ada and Bert
  man Dan, child of Ada and Bert
  man Sid, child of Ada and Bert
  woman Eve, child of Cora, shares 880, living
  match Robin
  place child of Dan
  place child of Sid

  """

// Robin is Eve's half nephew or niece, through Gus, Hal or someone who isn't in the tree. The years
// rule out all the other proposals.
pub const one_group = """
  woman Ada, born 1918, died 1935
  man Gus, born 1930, child of Ada
  man Hal, born 1930, child of Ada
  woman Eve, born 1935, child of Ada, shares 880
  match Robin, born 1942
  place anywhere

  """

// P4's birth year, and the match's, rule some of the placements out.
pub fn dated_tree(drawn: DrawnTree, born: u8) -> Text {
  tree_text(drawn)
    .replace("person P4", "person P4, born 1900")
    .replace("match M", "match M, born {1880 + Int(born % 128)}")
}
