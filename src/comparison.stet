// Words what the report says about an update, by comparing the live sheet with the new one.
import ./excerpt { Excerpt }
import ./group { Group }
import ./keyword { Word }
import ./router { Place, Router }
import ./update { Counts, Update }

pub type Comparison {
  update: read Update,
  before: Router,      // of the live sheet
  after: read Router,  // of the new one
}

// `live_groups` are those of the update's live sheet. A router borrows its groups, so the caller
// has to hold them.
pub fn Comparison.new(update: Update, live_groups: [Group], after: Router) -> Comparison {
  Comparison { update, before: Router(live_groups), after }
}

// Returns a line for each group that has rows to import.
pub fn Comparison.changes(self) -> List<Text> {
  tallies = @update.tallies()
  if tallies.is_empty() { return ["none"] }
  tallies.keys().sorted().map(number => {
    tally = tallies[number]
    "{@marked_name(number)}: keywords {signed(tally.keywords)}, exclusions {signed(tally.exclusions)}"
  })
}

fn Comparison.marked_name(self, number: Size) -> Text {
  group = @after.groups.get(number) else return "{@update.live.shown_name(number)} (gone)"
  if @update.live.names.has(number) { group.marked_name() } else { "{group.name} (new)" }
}

fn signed(counts: Counts) -> Text {
  "+{counts.added.with_commas()} -{counts.removed.with_commas()}"
}

// Tries the words of each live keyword as a search, and returns a line for each that loses its ad.
pub fn Comparison.losses(self, is_verbose: Bool) -> List<Text> {
  live = @update.live
  var tried = Set<List<Word>>(), lost = Excerpt(is_verbose)
  for row, _ in live.rows {
    search = row.keyword.words
    if row.is_exclusion or not tried.add(search) { continue }
    if not @after.destinations(search).is_empty() { continue }
    reached = @before.destinations(search)
    if reached.is_empty() { continue }
    lost.add(() => "\"{live.vocabulary.spell(search)}\" went to {@live_names(reached)}")
  }

  lost.finish("search", "searches")
}

// Returns a line for a trace, if the live sheet sends the search to other groups than the new one.
pub fn Comparison.earlier_outcome(self, search: [Word]) -> List<Text> {
  reached = @before.destinations(search)
  numbers = reached.map(place => @update.live.names.key_at(place.group)).sorted()
  if numbers == @after.destinations(search).map(place => place.group) { return [] }
  ["  Before: {if reached.is_empty() { "no ad" } else { @live_names(reached) }}"]
}

fn Comparison.live_names(self, reached: [Place]) -> Text {
  reached.map(place => @before.groups[place.group].name).join(" and ")
}
