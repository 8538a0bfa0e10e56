// Who descends from whom, which is all that the simulation needs to know about a family.

// A person's position in a Pedigree.
pub type PersonId = Size

// A parent who isn't known counts as unrelated to everyone else.
pub type Parents = [PersonId?; 2]

// Parents come before their children, so nobody is their own ancestor.
pub type Pedigree { pub readonly parents: List<Parents> = [] }
  claim every child, both in @parents {
    every parent in both {
      if parent is some(id) { id < child }
    }
  }

// Two people whose shared DNA is wanted.
pub type Pair = (PersonId, PersonId)

pub fn Pedigree.new() -> Pedigree { Pedigree {} }

pub fn Pedigree.size(self) -> Size { @parents.size }

pub fn Pedigree.add(edit self, parents: Parents) -> PersonId {
  require if parents[0] is some(first) { first < @parents.size }
  require if parents[1] is some(second) { second < @parents.size }

  @parents.push(parents)
  @parents.size - 1
}

// Says who is one of the people in `from` or an ancestor, without going past anyone who `is_end`.
pub fn Pedigree.going_up(self, from: [PersonId], is_end: fn(PersonId) -> Bool) -> List<Bool> {
  var is_reached = List.filled(@size(), false)
  for id in from { is_reached[id] = true }
  for id in reverse 0..@size() {
    if not is_reached[id] or is_end(id) { continue }
    for parent in @parents[id] {
      if parent is some(above) { is_reached[above] = true }
    }
  }

  is_reached
}

// Says who is one of these people or an ancestor, or descends from one of those.
pub fn Pedigree.related_to(self, people: [PersonId]) -> List<Bool> {
  var is_related = @going_up(people, _ => false)
  for id, both in @parents {
    if both.any(parent => parent is some(above) and is_related[above]) { is_related[id] = true }
  }

  is_related
}
