// Files, and the starts of files, that the tests of several modules use.

// It has no `place` lines.
pub const eves_family = """
  woman Ada, born 1900
  man Bert, born 1900
  woman Cora, born 1925, child of Ada and Bert
  man Dan, born 1928, child of Ada and Bert
  woman Eve, born 1950, child of Cora, shares 880
  match Robin, born 1960

  """
