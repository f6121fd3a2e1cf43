// Follows a search through a list of groups, as the advertising platform would. The platform knows
// nothing of priorities, so they play no part here.
import ./group { Group, acceptors, accepts }
import ./index { Entry, Index, KeywordSet }
import ./keyword { Keyword, Word, any_matches, matches }

// Where a keyword is: the position of its group, and its own position in that group.
pub data Place { group: Size, keyword: Size }

pub type Router { pub readonly groups: [Group], places: Index<Place>, exclusions: List<KeywordSet> }
  claim every entry in @places.entries { is_at(entry.keyword, entry.value, @groups) }
  claim every at in 0..@groups.size {
    every position in 0..@groups[at].keywords.size { has_place(@places.entries, at, position) }
  }
  claim @exclusions.size == @groups.size
    and every at in 0..@groups.size { @exclusions[at].keywords == @groups[at].exclusions }

spec fn is_at(keyword: Keyword, place: Place, groups: [Group]) -> Bool {
  place.group < groups.size and groups[place.group].keywords.get(place.keyword) == keyword
}

spec fn has_place(entries: [Entry<Place>], group: Int, keyword: Int) -> Bool {
  any entry in entries {
    entry.value.group == group and entry.value.keyword == keyword
  }
}

// Each place is that of a keyword that matches. They're in the order of the groups, with at most
// one for each.
pub spec fn are_matches(places: [Place], groups: [Group], search: [Word]) -> Bool {
  (every place in places {
    place.group < groups.size
      and place.keyword < groups[place.group].keywords.size
      and matches(groups[place.group].keywords[place.keyword], search)
  })
    and every j in 0..places.size {
      every i in 0..j { places[i].group < places[j].group }
    }
}

pub spec fn has_group(places: [Place], group: Int) -> Bool {
  any place in places { place.group == group }
}

pub fn Router.new(groups: [Group]) -> Router {
  claim result.groups == groups

  var places = Index<Place>()
  for at, group in groups {
    for position, keyword in group.keywords {
      invariant every entry in places.entries { is_at(entry.keyword, entry.value, groups) }

      invariant every earlier in 0..position { has_place(places.entries, at, earlier) }

      places.add(keyword, Place { group: at, keyword: position })
    }
  }

  Router { groups, places, exclusions: groups.map(group => KeywordSet.of(group.exclusions)) }
}

// Returns the first matching keyword of each group that has one, in the order of the groups.
pub fn Router.matches(self, search: [Word]) -> List<Place> {
  claim are_matches(result, @groups, search)
  claim every at in 0..@groups.size {
    has_group(result, at) == any_matches(@groups[at].keywords, search)
  }

  var found = @places.matching(search)

  // The proof is much slower without this step.
  prove every at in 0..@groups.size {
    if any_matches(@groups[at].keywords, search) { has_group(found, at) }
  }

  found.sort_by(place => (place.group, place.keyword))
  found.dedup_by(place => place.group)
  found
}

// Returns the position of each of that group's keywords that matches, perhaps more than once.
pub fn Router.matching_keywords(self, group: Size, search: [Word]) -> List<Size> {
  require group < @groups.size
  claim every at in 0..@groups[group].keywords.size {
    if matches(@groups[group].keywords[at], search) { result.has(at) }
  }

  @places.matching(search).filter(place => place.group == group).map(place => place.keyword)
}

// Returns the first exclusion that keeps the search out of that group. A group's own come before
// those that were added, so an added one is only named if it made the difference.
pub fn Router.blocker(self, group: Size, search: [Word]) -> read Keyword? {
  require group < @groups.size
  claim if result is some(exclusion) {
    @groups[group].exclusions.has(exclusion) and matches(exclusion, search)
  }

  claim (result is not none) == any_matches(@groups[group].exclusions, search)

  @exclusions[group].first_match(search)
}

// Like `matches`, but without the groups that exclude the search.
pub fn Router.destinations(self, search: [Word]) -> List<Place> {
  claim are_matches(result, @groups, search)
  claim every at in 0..@groups.size { has_group(result, at) == accepts(@groups[at], search) }
  claim result.map(place => Int(place.group)) == acceptors(@groups, search) by {
    prove every at in acceptors(@groups, search) { has_group(result, at) }
    prove every at in result.map(place => Int(place.group)) { acceptors(@groups, search).has(at) }
    same_members_sorted(
      result.map(place => Int(place.group)),
      acceptors(@groups, search),
      (a, b) => a < b,
    )
  }

  @matches(search).filter(place => @blocker(place.group, search) is none)
}
