// Groups the placements that no amounts from the tested relatives could tell apart.
//
// The match's amounts only depend on where its line joins the tested people and their ancestors,
// and on the number of births below there. Nobody in between passes DNA to a tested person, so it
// makes no difference whether they're in the tree.
import ./pedigree { Parents, Pedigree }
import ./puzzle { Position, Puzzle }

// A placement is given by its position in the puzzle's list, and a group keeps them in that order.
pub data Group { first: Size, others: List<Size> = [] }

pub fn Group.size(self) -> Int { 1 + @others.size }

pub spec fn Group.count_of(self, placement: Int) -> Int {
  Int(@first == placement) + @others.count(other => other == placement)
}

type Tree {
  family: Pedigree,
  is_named: List<Bool>,    // who has tested, or is an ancestor of someone who has
  is_related: List<Bool>,  // who is related to someone who has tested
}

fn Tree.new(given: Puzzle) -> Tree {
  family = puzzle.pedigree_of(given.people)
  tested = given.testers().map(tester => tester.id)
  Tree {
    is_named: family.going_up(tested, _ => false),
    is_related: family.related_to(tested),
    family,
  }
}

fn Tree.short_form_below(self, ancestors: Parents, people_between: Size) -> Position? {
  var parents = ancestors, between = people_between
  loop {
    match parents.filter_map(id => id).filter(id => @is_related[id]).sorted() {
      [a, b] if @is_named[a] and @is_named[b] => return :below([a, b], between)
      [only] if @is_named[only] => return :below([only, none], between)
      [only] => (parents, between) = (@family.parents[only], between + 1)
      else => return none
    }
  }
}

// Writes a position using only the tested people and their ancestors. That can't be done if it's
// unrelated to them, or if it's related through two separate lines.
fn Tree.short_form(self, position: Position) -> Position? {
  match position {
    :same_as(id) if @is_named[id] => position
    :same_as(id) => @short_form_below(@family.parents[id], 0)
    :below(ancestors, between) => @short_form_below(ancestors, between)
  }
}

// Groups these of the puzzle's placements. Without `place anywhere`, each stands alone.
pub fn among(given: Puzzle, placements: [Size]) -> List<Group> {
  proved require every i, at in placements { not placements[..i].has(at) }

  // Each of the placements is in just one group, once, and nothing else is in any.
  claim every placement: Size {
    result.sum(group => group.count_of(placement)) == Int(placements.has(placement))
  }

  claim every i, group in result {
    placements.has(group.first)
      and (every other in group.others { placements.has(other) })
      and every earlier in result[..i] { earlier.first != group.first }
  }

  claim if not given.is_anywhere {
    every group in result { group.others.size == 0 }
  }

  if not given.is_anywhere { return placements.map(first => Group { first }) }

  tree = Tree(given)
  var groups = List<Group>(), group_with = Map<Position, Size>()
  for done, placement in placements {
    invariant every own: Size {
      groups.sum(group => group.count_of(own)) == Int(placements[..done].has(own))
    }

    if tree.short_form(given.placements[placement].position) is some(form) {
      if group_with.get(form) is some(at) {
        groups[at].others.push(placement)
        continue
      }

      group_with[form] = groups.size
    }

    groups.push(Group { first: placement })
  }

  groups
}
