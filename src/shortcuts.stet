// What makes `Safety` quick on large campaigns. None of it changes an answer.
part of safety

// What earlier questions about the same group have found.
pub type Memo {
  // The latest reason that was found for each keyword of a rival. Without these, every combination
  // of the rivals' gaps would be tried.
  reasons: Map<Place, Reason> = Map(),
  // The gaps of each rival that has come up, by its position.
  filings: Map<Size, Frozen<Filing>> = Map(),
  latest_escape: Escape? = none,
}

// How a search was lost: it matched this keyword of the group, and these gaps led past the rivals.
data Escape { keyword: Keyword, gaps: List<Keyword> }

pub fn Memo.new() -> Memo { Memo {} }

pub spec fn Safety.is_sound(self, memo: Memo) -> Bool {
  (every _, reason in memo.reasons { are_spare(reason, @own, @groups) })
    and (if memo.latest_escape is some(escape) { @own.keywords.has(escape.keyword) })
    and every at, filing in memo.filings {
      at < @groups.size and filing.value.is_of(@gaps[at], @groups[at].keywords)
    }
}

// The gaps that lost one search usually lose the next, which saves finding one for each rival.
// Returns false if they don't, in which case the exclusion may or may not be safe.
fn Safety.escapes_again(self, exclusion: Keyword, edit memo: Memo) -> Bool {
  proved require @is_sound(memo)
  claim @is_sound(memo)
  claim if result { not is_safe(exclusion, @own, @groups) }

  escape = memo.latest_escape else return false
  if escape.gaps.is_empty() { return false }
  conditions = [copy exclusion, escape.keyword] + escape.gaps
  :unwanted(_, more_gaps) = take @explore(conditions, edit memo) else return false
  if edit memo.latest_escape is some(latest) { latest.gaps.append(more_gaps) }
  true
}

// Returns why the searches that meet the conditions are spare, if that's clear without going
// through the rival's gaps.
fn Safety.quick_reason(
  self,
  conditions: [Keyword],
  typical: [Word],
  rival: Place,
  memo: Memo,
) -> Reason? {
  proved require @is_sound(memo)
    and is_typical(typical, conditions)
    and @is_rival_for(rival, typical)
  claim if result is some(reason) { @explains(reason, conditions) }

  // With an exact condition, the typical search is the only one, so the rival's gaps don't matter.
  if conditions.first_where(condition => condition.kind == :exact) is some(exact) { return [exact] }
  if memo.reasons.get(rival) is some(known) and applies(known, typical) { return known }
  if @gaps[rival.group].is_empty() { [@keyword_at(rival)] } else { none }
}

// A rival's gaps are only filed once they're needed.
fn Safety.filed_gaps(self, rival: Size, edit memo: Memo) -> Frozen<Filing> {
  proved require rival < @groups.size and @is_sound(memo)
  claim @is_sound(memo) and result.value.is_of(@gaps[rival], @groups[rival].keywords)

  memo.filings.get_or_insert_by(rival, () => Frozen.of(Filing(@gaps[rival], rival, @router)))
}
