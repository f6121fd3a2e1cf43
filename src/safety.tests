import ./reading { search_words }
import ./samples { SmallKeyword, campaign_of, random_campaign }

// What the first group would lose by an any-order exclusion of these words.
fn loss(words: Str, groups: [Str]) -> Text {
  var source = campaign_of(groups)
  exclusion = Keyword { kind: :any_order, words: search_words(words, edit source.vocabulary) }
  router = Router(source.groups)
  var memo = Memo()
  search = Safety(source.groups[0], router).lost_search(exclusion, edit memo) else return "nothing"
  source.vocabulary.spell(search)
}

const red_shoes = "Red; priority 1; any-order red shoes"

test "a word is safe if each of the group's keywords leads to a higher group with it" {
  expect loss("red", ["All; any-order shoes", red_shoes]) == "nothing"
  expect loss("red", ["All; any-order shoes; any-order boots", red_shoes]) == "* red * boots *"
  expect loss("red", ["All; any-order shoes; exact red hats", red_shoes]) == "red hats"
}

test "a word isn't safe if the other group is no higher, or needs the words in order" {
  expect loss("red", ["All; priority 1; any-order shoes", red_shoes]) == "* red * shoes *"
  expect loss("red", ["All; phrase shoes", "Red; priority 1; phrase red shoes"])
    == "* red * shoes *"
}

test "what the higher group excludes is lost, unless it's unwanted here or is wanted elsewhere" {
  picky = "{red_shoes}; exclude any-order kids"
  expect loss("red", ["All; any-order shoes", picky]) == "* red * shoes * kids *"
  expect loss("red", ["All; any-order shoes; exclude phrase kids", picky]) == "nothing"
  expect loss("red", ["All; any-order shoes", picky, "Kids; priority 1; any-order kids shoes"])
    == "nothing"
}

fn is_taken(group: Group, search: [Word]) -> Bool {
  group.keywords.any(keyword => keyword.is_match(search))
    and not group.exclusions.any(exclusion => exclusion.is_match(search))
}

test "an exclusion is only refused for a search that really is lost" (
  seed: u64,
  drawn: SmallKeyword,
) {
  groups = random_campaign(seed).groups
  router = Router(groups)
  for own in groups {
    var memo = Memo()
    for exclusion in [drawn.keyword()] + groups.flat_map(group => group.keywords) {
      search = Safety(own, router).lost_search(exclusion, edit memo) else continue
      expect exclusion.is_match(search) and is_taken(own, search)
      expect not groups.any(group => group.priority > own.priority and is_taken(group, search))
    }
  }
}

fn gaps_of(rival: Group, own: Group) -> List<Keyword> {
  rival.exclusions.filter(gap => not own.exclusions.any(exclusion => exclusion.covers(gap)))
}

// Goes through every gap in order, with no shortcuts, and remembers nothing.
fn first_unwanted(conditions: [Keyword], own: Group, groups: [Group]) -> List<Word>? {
  search = try typical_search(conditions)
  if own.exclusions.any(exclusion => exclusion.is_match(search)) { return none }
  rivals = groups.filter(group => group.priority > own.priority and is_taken(group, search))
  rival = rivals.min_by(group => gaps_of(group, own).size) else return search
  for gap in gaps_of(rival, own) {
    if first_unwanted(conditions + [gap], own, groups) is some(found) { return found }
  }

  none
}

// The report shows this search, so no shortcut may change which one it is.
test "the lost search is the first that a plain walk finds, whatever was asked before" (seed: u64) {
  groups = random_campaign(seed, most_exclusions: each(2, 8)).groups
  router = Router(groups)
  for own in groups {
    safety = Safety(own, router)
    members = families_of(own.keywords).flat_map(family => family.members)
    var memo = Memo()
    for exclusion in groups.flat_map(group => group.keywords + group.exclusions) {
      losses = members.filter_map(member => first_unwanted([copy exclusion, member], own, groups))
      expect safety.allows(exclusion, edit memo) == losses.is_empty()
      expect safety.lost_search(exclusion, edit memo) == losses.first()
    }
  }
}
