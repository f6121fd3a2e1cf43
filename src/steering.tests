import random
import ./samples { campaign_of }

// The exclusions that are added to the first group.
fn added(groups: [Str]) -> Text {
  source = campaign_of(groups)
  steer(source.groups, source.groups)[0]
    .map(exclusion => source.vocabulary.describe(exclusion))
    .join(", ")
}

test "one blocking word stands in for many keywords" {
  expect added([
    `All; any-order {running|trail} shoes`,
    `Colour; priority 1; any-order {red|navy blue} {running|trail} shoes`,
  ]) == `any-order "red", any-order "navy blue"`
}

test "a word stays in if the group would lose a search without it" {
  expect added([`All; any-order {shoes|boots}`, "Red; priority 1; any-order red running shoes"])
    == `any-order "red running shoes"`
}

test "a phrase or an exact keyword is excluded as it is" {
  expect added(["All; any-order shoes", "Red; priority 1; phrase red shoes; exact blue shoes"])
    == `phrase "red shoes", exact "blue shoes"`
}

test "nothing is added for a group that's no higher, or that shares no search" {
  expect added(["All; any-order shoes", "Red; any-order red shoes"]) == ""
  expect added(["All; any-order shoes", "Hats; priority 1; exact hats"]) == ""
  expect added(["All; exact shoes", "Red; priority 1; any-order red shoes"]) == ""
  expect added(["All; any-order shoes; exclude any-order red", "Red; priority 1; phrase red shoes"])
    == ""
  expect added(["All; any-order shoes", "Red; priority 1; any-order red; exclude any-order shoes"])
    == ""
}

test "only the plain search is excluded when the higher group turns some of the others away" {
  expect added([
    "All; any-order shoes",
    "Red; priority 1; any-order red shoes; exclude any-order cheap",
  ]) == `exact "red shoes"`
}

test "an exclusion that a later one covers is left out" {
  expect added([
    "All; any-order shoes",
    "A; priority 2; phrase big red",
    "B; priority 1; phrase red",
  ]) == `phrase "red"`
}

test "the most extreme priorities steer like any others" {
  expect added([
    "All; priority {Int.min_value()}; any-order shoes",
    "Red; priority {Int.max_value()}; any-order red shoes",
  ]) == `any-order "red"`
}

// Tiers that each leave the next one's words to it, beside groups that only take a part of what the
// first tier does. Between them the tiers accept every search for shoes, but there are billions of
// ways to go through their exclusions.
fn tangle(seed: u64) -> List<Text> {
  var rng = random.new(seed), groups = List<Text>(), wanted = Text("any-order shoes")
  for tier in 0..12 {
    words = List.filled_by(3 + rng.below(4), number => "t{tier}w{number}").join("|")
    next = "{["phrase", "any-order"][rng.below(2)]} \{{words}} shoes"
    groups.push("T{tier}; priority {1 + rng.below(3)}; {wanted}; exclude {next}")
    wanted = next
  }

  groups.push("Top; priority 1; {wanted}")
  for number in 0..rng.below(30) {
    groups.push("P{number}; priority 1; any-order shoes; exclude any-order \{a{number}|b{number}}")
  }

  rng.shuffle(edit groups)
  groups
}

test "many higher groups with exclusions are seen through within a test's time" (seed: u64) {
  texts = ["All; any-order shoes"] + tangle(seed)
  source = campaign_of(texts.map(text => text[..]))
  router = Router(source.groups)
  strays = stray_searches(router, source.groups)
  exclusions = steer_group(source.groups[0], router, strays[0], source.groups)
  expect exclusions.map(exclusion => source.vocabulary.describe(exclusion)).has(`any-order "shoes"`)
}
