import ./samples { campaign_of }

// The exclusions that are added to the first group.
fn added(groups: [Str]) -> Text {
  source = campaign_of(groups)
  steer(source.groups, source.groups)[0]
    .map(exclusion => source.vocabulary.describe(exclusion))
    .join(", ")
}

test "one blocking word stands in for many keywords" {
  expect added([
    `All; any-order {running|trail} shoes`,
    `Colour; priority 1; any-order {red|navy blue} {running|trail} shoes`,
  ]) == `any-order "red", any-order "navy blue"`
}

test "a word stays in if the group would lose a search without it" {
  expect added([`All; any-order {shoes|boots}`, "Red; priority 1; any-order red running shoes"])
    == `any-order "red running shoes"`
}

test "a phrase or an exact keyword is excluded as it is" {
  expect added(["All; any-order shoes", "Red; priority 1; phrase red shoes; exact blue shoes"])
    == `phrase "red shoes", exact "blue shoes"`
}

test "nothing is added for a group that's no higher, or that shares no search" {
  expect added(["All; any-order shoes", "Red; any-order red shoes"]) == ""
  expect added(["All; any-order shoes", "Hats; priority 1; exact hats"]) == ""
  expect added(["All; exact shoes", "Red; priority 1; any-order red shoes"]) == ""
  expect added(["All; any-order shoes; exclude any-order red", "Red; priority 1; phrase red shoes"])
    == ""
  expect added(["All; any-order shoes", "Red; priority 1; any-order red; exclude any-order shoes"])
    == ""
}

test "only the plain search is excluded when the higher group turns some of the others away" {
  expect added([
    "All; any-order shoes",
    "Red; priority 1; any-order red shoes; exclude any-order cheap",
  ]) == `exact "red shoes"`
}

test "an exclusion that a later one covers is left out" {
  expect added([
    "All; any-order shoes",
    "A; priority 2; phrase big red",
    "B; priority 1; phrase red",
  ]) == `phrase "red"`
}

test "the most extreme priorities steer like any others" {
  expect added([
    "All; priority {Int.min_value()}; any-order shoes",
    "Red; priority {Int.max_value()}; any-order red shoes",
  ]) == `any-order "red"`
}
