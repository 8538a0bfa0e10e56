import ./families { dated_tree, eves_family, one_group, this_year, two_uncles }
import ./helpers { DrawnTree, puzzle_in, standing_of }
import ./plain

// Returns each placement and its rank, by rank and then in the puzzle's order.
fn ranking(text: Str, seed: Int = 1, trials: TrialCount = 16_000) -> List<(Int, Int)> {
  standings = analyze(puzzle_in(text), seed, trials, this_year).standings
  standings.map(each => (Int(each.group.first), each.rank)).sorted_by(((at, rank)) => (rank, at))
}

test "880 cM is a first cousin, and then a half first cousin, and never a half sibling" {
  places = "place child of Cora\nplace grandchild of Ada\nplace child of Dan"
  expect ranking(eves_family + places) == [(2, 1), (1, 2), (0, 3)]
}

// No trial of the half sibling comes near 880 cM, so its groups scatter widely.
test "a hopeless placement doesn't tie with the leader, even after few trials" {
  places = "place child of Cora\nplace grandchild of Ada\nplace child of Dan"
  expect ranking(eves_family + places, 1, 1000) == [(2, 1), (0, 2), (1, 2)]
}

test "the best fit is still rejected if its years are impossible" {
  given = puzzle_in(eves_family + "place grandchild of Eve\nplace child of Cora")
  analysis = analyze(given, 1, 100, this_year)
  expect analysis.rejections.map(each => each.placement) == [0]
  expect analysis.standings.map(each => (each.group.first, each.rank, each.chance)) == [(1, 1, 1.0)]
}

test "a tie names placements by their position in the file, counting rejected ones" {
  given = puzzle_in(eves_family + "place child of Eve\nplace child of Dan\nplace child of Dan")
  ties = analyze(given, 1, 100, this_year).standings.map(each => (each.group.first, each.tied_with))
  expect ties.sorted() == [(1, [2]), (2, [1])]
}

test "every placement may be rejected" { expect ranking(eves_family + "place child of Eve") == [] }

// Both are Eve's first cousin, so any order between them would be noise.
test "placements with the same relationships are tied, whether they fit well or badly" {
  amount = each("880", "300", "0", "3500")
  trials: TrialCount = each(32, 500)
  text = eves_family.replace("880", amount) + "place child of Dan\nplace grandchild of Ada and Bert"
  expect ranking(text, each(0..10), trials) == [(0, 1), (1, 1)]
}

// So few trials share anything that one placement often has a lucky trial, and the other has none.
test "distant placements with the same relationships are tied" {
  (greats, trials) = each<(Int, TrialCount)>((6, 32), (8, 100), (12, 500))
  text = "woman A\nman B, child of A\nman C, child of B\nman D, child of C\nman E, child of D\n"
    + "man F, child of E, shares 40\nmatch M\n"
    + "place {"great-".repeat(greats)}grandchild of A\n".repeat(2)
  expect ranking(text, each(0..10), trials) == [(0, 1), (1, 1)]
}

test "more trials separate placements that differ only a little" {
  text = "woman A\nwoman B, child of A\nwoman C, child of B, shares 1750\nmatch M\n"
    + "place grandchild of C\nplace child of B"
  expect ranking(text, 1, 32) == [(0, 1), (1, 1)]
  expect ranking(text, 1, 8000) == [(1, 1), (0, 2)]
}

// A child of Zed can't share anything with Eve, however many other people don't match.
test "people who share nothing don't put an unrelated placement first" {
  var text = "woman Ada\nman Cy, child of Ada\nman Di, child of Cy\nman Zed\nmatch Robin\n"
    + "woman Eve, child of Di, shares 15\nplace child of Zed\nplace great-grandchild of Ada\n"
  for stranger in 0..each(0, 49) { text += "person S{stranger}, shares 0\n" }
  expect ranking(text, 1, 4000) == [(1, 1), (0, 2)]
}

// The half siblings fit both placements alike, and only a child of Al can share anything with Eve.
test "half siblings on the mother's side don't put an unrelated father first" {
  var text = "woman Ada\nman Cy, child of Ada\nman Di, child of Cy\nman Bo, child of Ada\n"
    + "man Al, child of Bo\nman Zed\nwoman Mum\nwoman Eve, child of Di, shares 15\n"
  for at in 1..=each(0, 19) { text += "person H{at}, child of Mum, shares 1750\n" }
  text += "match Robin\nplace child of Zed and Mum\nplace child of Al and Mum"
  expect ranking(text, 1, 4000) == [(1, 1), (0, 2)]
}

test "a match who was simulated at one placement is found there" {
  set_time_limit(120s)
  tree = "woman A\nman B\nman C, child of A and B\nman D, child of A and B\nman E, child of A\n"
    + "man F, child of C, shares F_\nman G, child of D, shares G_\nman H, child of E, shares H_\n"
    + "match M\nplace child of C\nplace child of D\nplace child of E\nplace grandchild of A and B"
  blank = puzzle_in(tree.replace("F_", "0").replace("G_", "0").replace("H_", "0"))
  truth = each(0..4)
  (people, matches) = blank.with_matches([blank.placements[truth].position])
  cm = plain.totals(people, [(matches[0], 5), (matches[0], 6), (matches[0], 7)], 99, each(0, 1, 2))

  text = tree.replace("F_", "{cm[0]}").replace("G_", "{cm[1]}").replace("H_", "{cm[2]}")
  [first, second, ..] =
    analyze(puzzle_in(text), 1, 16_000, this_year).standings else panic("too few")
  expect first.group.first == truth and first.chance > 0.99

  // After a freak inheritance, so few trials come close that a tie is the honest answer.
  is_freak =
    [0, 1, 2].any(at => not first.fit.ranges[at].low <= cm[at] <= first.fit.ranges[at].high)
  expect second.rank == 2 or is_freak
}

// Asks even if one placement is far ahead, so that no test of whom to suggest passes for nothing.
fn advice_for(text: Str, seed: Int = 1, without: [Text] = []) -> Text {
  given = puzzle_in(text, without)
  found = analyze(given, seed, 4000, this_year)
  reported = found.next_test else return "none"
  (_, possible) = split_by_years(given, this_year)
  ranked = groups.among(given, possible)
  leading = if reported is :far_ahead(_) {
    leaders_among(found.standings)
  } else {
    groups_to_separate(given, found.standings)
  }

  next = test_to_separate(given, ranked, leading, seed, 4000)
  expect reported is :far_ahead(_) or reported == next

  :separate(_, advice) = next else panic("there are leaders to separate")
  match advice {
    :ask(id, _) => given.people[id].name
    else => "{advice}"
  }
}

test "the nearest living relative on a leader's line is the one to test" {
  others = "man Cousin, child of Cora, living\nman Son, child of Dan{each("", ", living")}\n"
    + "man Grandson, child of Son, living"
  expect advice_for(two_uncles + others)
    == if others.contains("Dan, living") { "Son" } else { "Grandson" }
}

test "nobody is suggested who is related to the leaders in the same way" {
  others = "man Cousin, child of Cora, living\nman Kid, child of Eve, living\nman Stranger, living"
  expect advice_for(two_uncles + others, each(0..5)) == "nobody_would_help"
}

test "someone who has tested, or isn't known to be living, is never suggested" {
  expect advice_for(two_uncles) == "nobody_to_ask"
}

test "someone whose amount is left out has still tested, and isn't suggested" {
  (others, expected) = each(
    ("", "nobody_to_ask"),
    ("man Stranger, living", "nobody_would_help"),
    ("man Grandson, child of Son, living", "Grandson"),
  )

  text = two_uncles + "man Son, child of Dan, living, shares 1750\n" + others
  expect advice_for(text.replace(", shares 1750", "")) == "Son"
  expect advice_for(text, without: ["Son"]) == expected
}

test "if someone who is left out wouldn't be suggested, the advice is as if they had no amount" {
  (others, expected) = each(("", "nobody_would_help"), ("man Son, child of Dan, living", "Son"))
  text = two_uncles + "man Cousin, child of Cora, living, shares 900\n" + others
  expect advice_for(text.replace(", shares 900", "")) == expected
  expect advice_for(text, without: ["Cousin"]) == expected
}

// Taken alone, Kid would share twice as much with Eve's cousin as with her half cousin.
test "a tested person's child adds nothing" {
  text = eves_family.replace("880", each("620", "880", "1200", "0"))
    + "man Kid, child of Eve, living\nplace child of Dan\nplace grandchild of Ada"
  expect advice_for(text) == "nobody_would_help"
}

// Eve shares nothing, so Kid can't either.
test "the child of someone who doesn't match isn't suggested" {
  text = eves_family.replace("880", "0")
    + "man Kid, child of Eve, living\nman Zed\nplace child of Zed\nplace great-grandchild of Ada"
  expect advice_for(text) == "nobody_would_help"
}

// Either way, Cora would share about half of whatever Eve does.
test "the family of a tested ancestor of both leaders adds nothing" {
  text = "woman Cora, living\nwoman Eve, child of Cora, shares 1750\nmatch Robin\n"
    + "place grandchild of Eve\nplace great-grandchild of Eve"
  expect advice_for(text) == "nobody_would_help"
}

// Every placement descends from Ada. So Gran, the uncle and the drawn people can only share what
// Ada, Eve or Finn is already known to.
test "relatives who can only repeat what's known never change the advice" (
  amounts: [u16; 3],
  placements: [u8; 3],
  parents: [(u8, u8); 4],
  is_dan_living: Bool,
) {
  set_time_limit(120s)
  [ada, eve, finn] = amounts.map(cm => cm % 2000) else panic("there are three")
  var text = "person Stranger, living\nperson Gran?\nperson Uncle, child of Gran?\n"
    + "person Ada, child of Gran, shares {ada}\nperson Bert\nperson Cora, child of Ada and Bert\n"
    + "person Dan, child of Ada and Bert{if is_dan_living { ", living" } else { "" }}\n"
    + "person Eve, child of Cora, shares {eve}\nperson Finn, child of Dan, shares {finn}\nmatch M\n"

  var names: List<Text> = ["Eve", "Finn", "Ada", "Gran", "Uncle", "Stranger"]
  for at, (first, second) in parents {
    var both: List<Text> = [names[first % names.size], names[second % names.size]]
    both.dedup()
    text += "person R{at}, child of {both.join(" and ")}?\n"
    names.push("R{at}")
  }

  places = ["child of Cora", "child of Dan", "grandchild of Ada", "grandchild of Ada and Bert"]
  for at in placements { text += "place {places[at % 4]}\n" }
  expect advice_for(text.replace("?", ", living")) == advice_for(text.replace("?", ""))
}

test "a tested person's child or parent is suggested if they can tell more" {
  lines = each(
    // Pat may be the match's father.
    "woman A, shares 1750; man B, shares 1750; man Pat, child of A and B, living; "
      + "man C, child of A and B; place child of Pat; place child of C",
    // Pat's father may be the match's.
    "woman A, shares 0; man B; man C; man Pat, child of A and B, living; "
      + "place child of B; place child of C",
    // The match descends from A in only one of these.
    "woman Pat, living; man B; woman A, child of Pat and B, shares 1750; "
      + "place grandchild of A; place child of B",
  )

  expect advice_for("{lines}; match M") == "Pat"
}

const two_sisters = "man Abe; woman Eve; woman Mum, child of Abe and Eve; "
  + "woman Aunt, child of Abe and Eve; man Dad; "

test "a sibling's child can tell a full sibling from a three-quarter one" {
  lines = two_sisters
    + "woman Sis, child of Dad and Mum, shares 2430; match M; "
    + "man Kit, child of Sis, living; place child of Dad and Mum; place child of Dad and Aunt"
  expect advice_for(lines) == "Kit"
}

// Kit is put where the `?` is, with the parents that follow it.
fn advice_with_kit(lines: Str) -> Text {
  advice_for(lines.replace("?", "man Kit, living, child of ") + "; match M")
}

test "a tested person's descendant is suggested, whichever way they can add to what's known" {
  set_time_limit(120s)
  lines = each<Text>(
    // Sis's amount doesn't say where both of her copies match, even if it fits one leader poorly.
    two_sisters
      + "woman Sis, child of Dad and Mum, shares 1900; ?Sis; "
      + "place child of Dad and Mum; place child of Dad",
    // A grandchild shows that too.
    two_sisters
      + "woman Sis, child of Dad and Mum, shares 2200; man Son, child of Sis; ?Son; "
      + "place child of Dad and Mum; place child of Dad",
    // Her father's amount is the same under both leaders, and so doesn't account for it.
    two_sisters.replace("Dad", "Dad, shares 3538")
      + "woman Sis, child of Dad and Mum, shares 2900; ?Sis; "
      + "place child of Dad and Mum; place child of Dad and Aunt",
    // T's parents were related, so T's two copies are often the same.
    "man Abe; woman Mum, child of Abe; man T, child of Abe and Mum, shares 3538; ?T; "
      + "place as Abe; place child of T",
    // The amounts don't say whether A and B match in the same places.
    "woman A, shares 1750; man B, shares 1750; man C, child of A and B; man X, child of A; "
      + "woman Y, child of B; ?A and B; place child of C; place child of X and Y",
    // Kit's result would show how much of G's amount came from G's other parent.
    "woman T, shares 1750; ?T; man U, child of T; man Z; woman W, child of Z; "
      + "woman V, child of Z; man G, child of Kit and W, shares 600; "
      + "place child of U; place child of U and V",
  )

  expect advice_with_kit(lines) == "Kit"
}

// In each of these, the leaders' closest trials differ in an amount that Kit's would follow.
test "a tested person's descendant isn't suggested for a gap that they'd only repeat" {
  set_time_limit(120s)
  amount = each(0, 700, 1300)
  lines = each<Text>(
    // Either of Aunt's copies can match, but never both at once.
    two_sisters.replace("Eve; man Dad", "Eve, shares {amount}; man Dad")
      + "?Aunt; place child of Mum; place grandchild of Mum",
    // Both of the match's copies can come from T, but only through the one that Abe got.
    "woman T, shares {amount}; ?T; man Abe, child of T; woman Mum, child of Abe; "
      + "place child of Mum; place child of Mum and Abe",
    // T's copies are often the same, but equally so for each leader.
    two_sisters
      + "man T, child of Abe and Mum, shares {amount}; ?T; "
      + "place grandchild of T; place great-grandchild of T",
    // A and B never match in the same place.
    "woman A, shares {amount}; man B, shares 1300; ?A and B; "
      + "place grandchild of A and B; place great-grandchild of A and B",
    // A matches everywhere, so it's known where both do.
    "woman A, shares 3538; man Z; man B, child of Z, shares {amount}; man C, child of Z; "
      + "?A and B; place child of A and C; place child of A and Z",
    // Both of Sis's copies can match, but the leaders only differ in what Mum's amount shows.
    "man Dad, shares 3538; woman Gran; woman Mum, child of Gran, shares {amount + 700}; "
      + "woman Aunt, child of Gran; woman Sis, child of Dad and Mum, shares 2200; ?Sis; "
      + "place child of Dad and Aunt; place child of Dad and Gran",
    // The same, if Dad hasn't tested.
    "man Dad; woman Gran; woman Mum, child of Gran, shares {amount + 700}; "
      + "woman Aunt, child of Gran; woman Sis, child of Dad and Mum, shares 2200; ?Sis; "
      + "place child of Dad and Aunt; place child of Dad and Gran",
    // Sis could match on both copies, if she matched at all.
    two_sisters
      + "woman Sis, child of Dad and Mum, shares 0; ?Sis; "
      + "place child of Dad and Mum; place child of Dad",
  )

  expect advice_with_kit(lines) == "nobody_would_help"
}

test "one placement needs no test" {
  expect advice_for(eves_family + "place child of Dan") == "none"
}

test "the leaders rank first, or have a tenth of the best chance or half of the second best" {
  (drawn, expected) = each<(List<(Int, F64)>, Int)>(
    ([(1, 0.986), (2, 0.01), (3, 0.004)], 2),
    ([(1, 0.98), (2, 0.011), (2, 0.009)], 3),
    ([(1, 0.6), (2, 0.28), (3, 0.07), (4, 0.05)], 3),
    ([(1, 0.5), (1, 0.5), (1, 0.0001), (3, 0.0001)], 3),
  )

  standings = drawn.map(((rank, chance)) => standing_of(0, 1, rank, chance))
  expect leaders_among(standings) == standings[..expected]
}

test "a placement is far ahead if it's above 99% and has no tie, whatever ties the others have" {
  (chance, ties, expected) = each<(F64, [List<Size>; 3], Size?)>(
    (0.9901, [[], [], []], 5),
    (0.99, [[], [], []], none),
    (0.9901, [[], [7], [6]], 5),
    (1.0, [[7], [], [5]], none),
  )

  standings = List.filled_by(3, at => {
    own = if at == 0 { chance } else { (1.0 - chance) / 2.0 }
    Standing { ..standing_of(5 + at, 1, 1 + at, own), tied_with: ties[at] }
  })

  expect far_ahead_among(standings) == expected
}

// Ada died too soon to be Robin's mother, but Robin can still be her grandchild.
test "a placement that the years rule out isn't in its look-alikes' group" {
  given = puzzle_in(
    "man Dan, shares 1750\nwoman Ada, died 1970, child of Dan\nman Gus, child of Dan\n"
      + "match Robin, born 1982\nplace child of Ada\nplace anywhere"
  )

  found = analyze(given, 1, 100, this_year)
  group = found.standings.first_where(each => each.group.first == 2)?.group else panic("it's first")
  expect found.rejections.map(each => each.placement) == [0]
  expect given.placements[2].description == "grandchild of Dan"
  expect group.others.map(at => given.placements[at].description) == ["child of Gus"]
}

test "groups rank as their first placements would alone, with a chance for each placement" (
  drawn: DrawnTree,
  born: u8,
  seed: u8,
) {
  set_time_limit(120s)
  tree = dated_tree(drawn, born)
  given = puzzle_in(tree + "place child of P8\nplace anywhere")
  found = analyze(given, seed, 64, this_year).standings
  firsts = found.map(each => each.group.first).sorted()
  if firsts.is_empty() { return }

  lines = firsts.map(at => "place {given.placements[at].description}\n").join("")
  alone = analyze(puzzle_in(tree + lines), seed, 64, this_year).standings
  pairs = alone.map(own => {
    (own, found.first_where(each => each.group.first == firsts[own.group.first]) else panic("lost"))
  })

  total = pairs.sum(((own, grouped)) => own.chance * F64(1 + grouped.group.others.size))
  expect alone.size == found.size
  for (own, grouped) in pairs {
    expect grouped.rank == own.rank and grouped.fit == own.fit
    expect grouped.tied_with == own.tied_with.map(at => firsts[at])
    expect (grouped.chance - own.chance * F64(1 + grouped.group.others.size) / total).abs() < 1e-9
  }

  expect found.map(each => (each.rank, -each.chance))
    == found.map(each => (each.rank, -each.chance)).sorted_by(order => order)
}

test "the leaders are rows, by their groups' chances, and one that's far ahead leads alone" {
  (drawn, expected) = each<(List<(Size, Int, F64)>, List<Size>)>(
    // Each of the third group's placements has under a tenth of the best chance.
    ([(1, 1, 0.6), (1, 2, 0.28), (7, 3, 0.07), (1, 3, 0.05)], [0, 1, 2]),
    // And here the first group's have less than ten times the third's.
    ([(9, 1, 0.72), (1, 2, 0.22), (1, 3, 0.06)], [0, 1]),
    ([(1, 1, 0.5), (1, 1, 0.495), (1, 1, 0.005)], [0, 1]),
    ([(2, 1, 0.995), (1, 2, 0.005)], [0]),
    ([(2, 1, 1.0)], [0]),
  )

  given = puzzle_in(eves_family + "place anywhere")
  standings =
    List.filled_by(drawn.size, at => standing_of(at, drawn[at].0, drawn[at].1, drawn[at].2))
  expect groups_to_separate(given, standings).map(each => each.group.first) == expected
  expect far_ahead_among(standings) is none
}

test "a test can split a group, even if it's the only one" {
  expect ranking(one_group, 1, 32).size == 1
  expect advice_for(one_group) == "nobody_to_ask"
  expect advice_for(one_group + "man Son, child of Hal, living") == "Son"
}

// Sis is Eve's half sister, and her amount would follow Eve's unusual one. That's alike for all of
// the placements, but only if each is judged on its own closest trials.
test "a relative who is related to all of a group in the same way can't split it" {
  text =
    one_group.replace("880", each("500", "1250")) + "woman Sis, born 1935, child of Ada, living"
  expect advice_for(text, each(0..3)) == "nobody_would_help"
}
