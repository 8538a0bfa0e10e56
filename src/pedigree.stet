// Who descends from whom, which is all that the simulation needs to know about a family.

// A person's position in a Pedigree.
pub type PersonId = Size

// A parent who isn't known counts as unrelated to everyone else.
pub type Parents = [PersonId?; 2]

// Parents come before their children, so nobody is their own ancestor.
pub type Pedigree { pub readonly parents: List<Parents> = [] }
  claim every child, both in @parents {
    every parent in both {
      if parent is some(id) { id < child }
    }
  }

// Two people whose shared DNA is wanted.
pub type Pair = (PersonId, PersonId)

pub fn Pedigree.new() -> Pedigree { Pedigree {} }

pub fn Pedigree.size(self) -> Size { @parents.size }

pub fn Pedigree.add(edit self, parents: Parents) -> PersonId {
  require if parents[0] is some(first) { first < @parents.size }
  require if parents[1] is some(second) { second < @parents.size }

  @parents.push(parents)
  @parents.size - 1
}
