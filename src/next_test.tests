import ./analysis { analyze }
import ./contest { Leader }
import ./families { eves_family, one_group, this_year, two_uncles }
import ./helpers { DrawnTree, first_trials, puzzle_in, standing_of, tree_text }
import ./puzzle { Position }

// Asks even if one placement is far ahead, so that no test of whom to suggest passes for nothing.
fn advice_for(text: Str, seed: Int = 1, without: [Text] = []) -> Text {
  given = puzzle_in(text, without)
  found = analyze(given, seed, 4000, this_year)
  reported = found.next_test else return "none"
  ranked = found.standings.map(each => each.group).sorted_by(group => group.first)
  leading = if reported is :far_ahead(_) {
    leaders_among(found.standings)
  } else {
    groups_to_separate(given, found.standings)
  }

  next = test_to_separate(given, ranked, leading, seed, 4000)
  expect reported is :far_ahead(_) or reported == next

  :separate(_, advice) = next else panic("there are leaders to separate")
  match advice {
    :ask(id, _) => given.people[id].name
    else => "{advice}"
  }
}

test "the nearest living relative on a leader's line is the one to test" {
  others = "man Cousin, child of Cora, living\nman Son, child of Dan{each("", ", living")}\n"
    + "man Grandson, child of Son, living"
  expect advice_for(two_uncles + others)
    == if others.contains("Dan, living") { "Son" } else { "Grandson" }
}

test "nobody is suggested who is related to the leaders in the same way" {
  others = "man Cousin, child of Cora, living\nman Kid, child of Eve, living\nman Stranger, living"
  expect advice_for(two_uncles + others, each(0..5)) == "nobody_would_help"
}

test "someone who has tested, or isn't known to be living, is never suggested" {
  expect advice_for(two_uncles) == "nobody_to_ask"
}

test "someone whose amount is left out has still tested, and isn't suggested" {
  (others, expected) = each(
    ("", "nobody_to_ask"),
    ("man Stranger, living", "nobody_would_help"),
    ("man Grandson, child of Son, living", "Grandson"),
  )

  text = two_uncles + "man Son, child of Dan, living, shares 1750\n" + others
  expect advice_for(text.replace(", shares 1750", "")) == "Son"
  expect advice_for(text, without: ["Son"]) == expected
}

test "if someone who is left out wouldn't be suggested, the advice is as if they had no amount" {
  (others, expected) = each(("", "nobody_would_help"), ("man Son, child of Dan, living", "Son"))
  text = two_uncles + "man Cousin, child of Cora, living, shares 900\n" + others
  expect advice_for(text.replace(", shares 900", "")) == expected
  expect advice_for(text, without: ["Cousin"]) == expected
}

// Taken alone, Kid would share twice as much with Eve's cousin as with her half cousin.
test "a tested person's child adds nothing" {
  text = eves_family.replace("880", each("620", "880", "1200", "0"))
    + "man Kid, child of Eve, living\nplace child of Dan\nplace grandchild of Ada"
  expect advice_for(text) == "nobody_would_help"
}

// Eve shares nothing, so Kid can't either.
test "the child of someone who doesn't match isn't suggested" {
  text = eves_family.replace("880", "0")
    + "man Kid, child of Eve, living\nman Zed\nplace child of Zed\nplace great-grandchild of Ada"
  expect advice_for(text) == "nobody_would_help"
}

// Either way, Cora would share about half of whatever Eve does.
test "the family of a tested ancestor of both leaders adds nothing" {
  text = "woman Cora, living\nwoman Eve, child of Cora, shares 1750\nmatch Robin\n"
    + "place grandchild of Eve\nplace great-grandchild of Eve"
  expect advice_for(text) == "nobody_would_help"
}

// Returns Ada's family, with four more people whose parents are drawn. If the placements descend
// from Ada, then those four, Gran and the uncle can only share what Ada, Eve or Finn is already
// known to. They're the repeaters.
fn adas_family(
  amounts: [u16; 3],
  parents: [(u8, u8); 4],
  is_dan_living: Bool,
  are_repeaters_living: Bool,
) -> Text {
  [ada, eve, finn] = amounts.map(cm => cm % 2000) else panic("there are three")
  living = if are_repeaters_living { ", living" } else { "" }
  var text = "person Stranger, living\nperson Gran{living}\nperson Uncle, child of Gran{living}\n"
    + "person Ada, child of Gran, shares {ada}\nperson Bert\nperson Cora, child of Ada and Bert\n"
    + "person Dan, child of Ada and Bert{if is_dan_living { ", living" } else { "" }}\n"
    + "person Eve, child of Cora, shares {eve}\nperson Finn, child of Dan, shares {finn}\nmatch M\n"

  var names: List<Text> = ["Eve", "Finn", "Ada", "Gran", "Uncle", "Stranger"]
  for at, (first, second) in parents {
    var both: List<Text> = [names[first % names.size], names[second % names.size]]
    both.dedup()
    text += "person R{at}, child of {both.join(" and ")}{living}\n"
    names.push("R{at}")
  }

  text
}

test "relatives who can only repeat what's known never change the advice" (
  amounts: [u16; 3],
  placements: [u8; 3],
  parents: [(u8, u8); 4],
  is_dan_living: Bool,
) {
  set_time_limit(120s)
  places = ["child of Cora", "child of Dan", "grandchild of Ada", "grandchild of Ada and Bert"]
  lines = placements.map(at => "place {places[at % 4]}\n").join("")
  marked = adas_family(amounts, parents, is_dan_living, are_repeaters_living: true)
  unmarked = adas_family(amounts, parents, is_dan_living, are_repeaters_living: false)
  expect advice_for(marked + lines) == advice_for(unmarked + lines)
}

test "a tested person's child or parent is suggested if they can tell more" {
  lines = each(
    // Pat may be the match's father.
    "woman A, shares 1750; man B, shares 1750; man Pat, child of A and B, living; "
      + "man C, child of A and B; place child of Pat; place child of C",
    // Pat's father may be the match's.
    "woman A, shares 0; man B; man C; man Pat, child of A and B, living; "
      + "place child of B; place child of C",
    // The match descends from A in only one of these.
    "woman Pat, living; man B; woman A, child of Pat and B, shares 1750; "
      + "place grandchild of A; place child of B",
  )

  expect advice_for("{lines}; match M") == "Pat"
}

const two_sisters = "man Abe; woman Eve; woman Mum, child of Abe and Eve; "
  + "woman Aunt, child of Abe and Eve; man Dad; "

test "a sibling's child can tell a full sibling from a three-quarter one" {
  lines = two_sisters
    + "woman Sis, child of Dad and Mum, shares 2430; match M; "
    + "man Kit, child of Sis, living; place child of Dad and Mum; place child of Dad and Aunt"
  expect advice_for(lines) == "Kit"
}

test "a tested person's descendant is suggested, whichever way they can add to what's known" {
  set_time_limit(120s)
  lines = each<Text>(
    // Sis's amount doesn't say where both of her copies match, even if it fits one leader poorly.
    two_sisters
      + "woman Sis, child of Dad and Mum, shares 1900; man Kit, living, child of Sis; "
      + "place child of Dad and Mum; place child of Dad",
    // A grandchild shows that too.
    two_sisters
      + "woman Sis, child of Dad and Mum, shares 2200; man Son, child of Sis; "
      + "man Kit, living, child of Son; place child of Dad and Mum; place child of Dad",
    // Her father's amount is the same under both leaders, and so doesn't account for it.
    two_sisters.replace("Dad", "Dad, shares 3538")
      + "woman Sis, child of Dad and Mum, shares 2900; man Kit, living, child of Sis; "
      + "place child of Dad and Mum; place child of Dad and Aunt",
    // T's parents were related, so T's two copies are often the same.
    "man Abe; woman Mum, child of Abe; man T, child of Abe and Mum, shares 3538; "
      + "man Kit, living, child of T; place as Abe; place child of T",
    // The amounts don't say whether A and B match in the same places.
    "woman A, shares 1750; man B, shares 1750; man C, child of A and B; man X, child of A; "
      + "woman Y, child of B; man Kit, living, child of A and B; "
      + "place child of C; place child of X and Y",
    // Kit's result would show how much of G's amount came from G's other parent.
    "woman T, shares 1750; man Kit, living, child of T; man U, child of T; man Z; "
      + "woman W, child of Z; woman V, child of Z; man G, child of Kit and W, shares 600; "
      + "place child of U; place child of U and V",
  )

  expect advice_for("{lines}; match M") == "Kit"
}

// In each of these, the leaders' closest trials differ in an amount that Kit's would follow.
test "a tested person's descendant isn't suggested for a gap that they'd only repeat" {
  set_time_limit(120s)
  amount = each(0, 700, 1300)
  lines = each<Text>(
    // Either of Aunt's copies can match, but never both at once.
    two_sisters.replace("Eve; man Dad", "Eve, shares {amount}; man Dad")
      + "man Kit, living, child of Aunt; place child of Mum; place grandchild of Mum",
    // Both of the match's copies can come from T, but only through the one that Abe got.
    "woman T, shares {amount}; man Kit, living, child of T; man Abe, child of T; "
      + "woman Mum, child of Abe; place child of Mum; place child of Mum and Abe",
    // T's copies are often the same, but equally so for each leader.
    two_sisters
      + "man T, child of Abe and Mum, shares {amount}; man Kit, living, child of T; "
      + "place grandchild of T; place great-grandchild of T",
    // A and B never match in the same place.
    "woman A, shares {amount}; man B, shares 1300; man Kit, living, child of A and B; "
      + "place grandchild of A and B; place great-grandchild of A and B",
    // A matches everywhere, so it's known where both do.
    "woman A, shares 3538; man Z; man B, child of Z, shares {amount}; man C, child of Z; "
      + "man Kit, living, child of A and B; place child of A and C; place child of A and Z",
    // Both of Sis's copies can match, but the leaders only differ in what Mum's amount shows.
    "man Dad, shares 3538; woman Gran; woman Mum, child of Gran, shares {amount + 700}; "
      + "woman Aunt, child of Gran; woman Sis, child of Dad and Mum, shares 2200; "
      + "man Kit, living, child of Sis; place child of Dad and Aunt; place child of Dad and Gran",
    // The same, if Dad hasn't tested.
    "man Dad; woman Gran; woman Mum, child of Gran, shares {amount + 700}; "
      + "woman Aunt, child of Gran; woman Sis, child of Dad and Mum, shares 2200; "
      + "man Kit, living, child of Sis; place child of Dad and Aunt; place child of Dad and Gran",
    // Sis could match on both copies, if she matched at all.
    two_sisters
      + "woman Sis, child of Dad and Mum, shares 0; man Kit, living, child of Sis; "
      + "place child of Dad and Mum; place child of Dad",
  )

  expect advice_for("{lines}; match M") == "nobody_would_help"
}

test "one placement needs no test" {
  expect advice_for(eves_family + "place child of Dan") == "none"
}

test "the leaders rank first, or have a tenth of the best chance or half of the second best" {
  (drawn, expected) = each<(List<(Int, F64)>, Int)>(
    ([(1, 0.986), (2, 0.01), (3, 0.004)], 2),
    ([(1, 0.98), (2, 0.011), (2, 0.009)], 3),
    ([(1, 0.6), (2, 0.28), (3, 0.07), (4, 0.05)], 3),
    ([(1, 0.5), (1, 0.5), (1, 0.0001), (3, 0.0001)], 3),
  )

  standings = drawn.map(((rank, chance)) => standing_of(0, 1, rank, chance))
  expect leaders_among(standings) == standings[..expected]
}

test "a placement is far ahead if it's above 99% and has no tie, whatever ties the others have" {
  (chance, ties, expected) = each<(F64, [List<Size>; 3], Size?)>(
    (0.9901, [[], [], []], 5),
    (0.99, [[], [], []], none),
    (0.9901, [[], [7], [6]], 5),
    (1.0, [[7], [], [5]], none),
  )

  standings = List.filled_by(3, at => {
    own = if at == 0 { chance } else { (1.0 - chance) / 2.0 }
    Standing { ..standing_of(5 + at, 1, 1 + at, own), tied_with: ties[at] }
  })

  expect far_ahead_among(standings) == expected
}

test "the leaders are rows, by their groups' chances, and one that's far ahead leads alone" {
  (drawn, expected) = each<(List<(Size, Int, F64)>, List<Size>)>(
    // Each of the third group's placements has under a tenth of the best chance.
    ([(1, 1, 0.6), (1, 2, 0.28), (7, 3, 0.07), (1, 3, 0.05)], [0, 1, 2]),
    // And here the first group's have less than ten times the third's.
    ([(9, 1, 0.72), (1, 2, 0.22), (1, 3, 0.06)], [0, 1]),
    ([(1, 1, 0.5), (1, 1, 0.495), (1, 1, 0.005)], [0, 1]),
    ([(2, 1, 0.995), (1, 2, 0.005)], [0]),
    ([(2, 1, 1.0)], [0]),
  )

  given = puzzle_in(eves_family + "place anywhere")
  standings =
    List.filled_by(drawn.size, at => standing_of(at, drawn[at].0, drawn[at].1, drawn[at].2))
  expect groups_to_separate(given, standings).map(each => each.group.first) == expected
  expect far_ahead_among(standings) is none
}

test "a test can split a group, even if it's the only one" {
  expect analyze(puzzle_in(one_group), 1, 32, this_year).standings.size == 1
  expect advice_for(one_group) == "nobody_to_ask"
  expect advice_for(one_group + "man Son, child of Hal, living") == "Son"
}

// Sis is Eve's half sister, and her amount would follow Eve's unusual one. That's alike for all of
// the placements, but only if each is judged on its own closest trials.
test "a relative who is related to all of a group in the same way can't split it" {
  text =
    one_group.replace("880", each("500", "1250")) + "woman Sis, born 1935, child of Ada, living"
  expect advice_for(text, each(0..3)) == "nobody_would_help"
}

// One person is the match's parent or child, and so shares the whole genome in every trial. With no
// gap to repeat, all of a test's worth is real. One that differs only in its spread counts as a
// repeat, and can be right a little under 60% of the time.
test "where nobody can get credit for repeating, no relative whose test would help is overlooked" (
  drawn: DrawnTree,
  picks: [u8; 3],
) {
  set_time_limit(120s)
  tested = 2 + Int(picks[0] % 4)
  var given = puzzle_in(tree_text(drawn) + "person P9, child of P{tested}\nplace as P9")
  for id, edit person in given.people {
    person.shares = if id == tested { 3538.0 } else { none }
  }

  other: Position = match given.people[tested].parents[picks[1] % 2] {
    some(parent) if picks[1] % 4 >= 2 => :same_as(parent)
    else => :below([tested, (tested + 1 + picks[2] % 9) % 10], 0)
  }

  (family, matches) = given.with_matches([:below([tested, none], 0), other])
  leaders = matches.map(newcomer => Leader { newcomer, trials: first_trials(800) })
  contest = Contest { given, family, leaders, seed: 1 }
  for rated in accuracy.of_tests(contest, List.filled_by(10, id => PersonId(id))) {
    (id, rate) = (rated.relative, rated.accuracy)
    var marked = copy given
    marked.people[id].is_living = true
    if rate >= 0.6 {
      helpful = helpful_tests(Contest { ..contest, given: marked })
      expect advise(marked.people, helpful) == :ask(id, rate)
    }
  }
}
