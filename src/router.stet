// Follows a search through a list of groups, as the advertising platform would. The platform knows
// nothing of priorities, so they play no part here.
import ./group { Group }
import ./index { Index, KeywordSet }
import ./keyword { Keyword, Word }

// Where a keyword is: the position of its group, and its own position in that group.
pub data Place { group: Size, keyword: Size }

pub type Router { places: Index<Place>, exclusions: List<KeywordSet> }

pub fn Router.new(groups: [Group]) -> Router {
  var places = Index<Place>()
  for at, group in groups {
    for position, keyword in group.keywords {
      places.add(keyword, Place { group: at, keyword: position })
    }
  }

  Router { places, exclusions: groups.map(group => KeywordSet.of(group.exclusions)) }
}

// Returns the first matching keyword of each group that has one, in the order of the groups.
pub fn Router.matches(self, search: [Word]) -> List<Place> {
  var found = @places.matching(search)
  found.sort_by(place => (place.group, place.keyword))
  found.dedup_by(place => place.group)
  found
}

// Returns an exclusion that keeps the search out of that group.
pub fn Router.blocker(self, group: Size, search: [Word]) -> read Keyword? {
  @exclusions[group].first_match(search)
}

// Like `matches`, but without the groups that exclude the search.
pub fn Router.destinations(self, search: [Word]) -> List<Place> {
  @matches(search).filter(place => @blocker(place.group, search) is none)
}
