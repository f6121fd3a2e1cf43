// Files a group's exclusions under the keywords that they may share a search with. A group may have
// an exact exclusion for each of its keywords, and no keyword then has to go through the others'.
import ./keyword { Keyword, matches }
import ./router { Router }

// Each list has positions among the exclusions, in order.
pub type Filing {
  open: List<Size>,              // the phrase and any-order ones, which are under every keyword
  exact: Map<Size, List<Size>>,  // by the position of each keyword that matches their words
}

pub spec fn Filing.has(self, keyword: Size, exclusion: Size) -> Bool {
  @open.has(exclusion) or (@exact.get(keyword) is some(filed) and filed.has(exclusion))
}

// Only exclusions are filed, and none is missing from a keyword that it may share a search with.
pub spec fn Filing.is_of(self, exclusions: [Keyword], keywords: [Keyword]) -> Bool {
  (every keyword: Size {
    every at: Size {
      if @has(keyword, at) { at < exclusions.size }
    }
  })
    and every at in 0..exclusions.size {
      every keyword in 0..keywords.size {
        if exclusions[at].kind != :exact or matches(keywords[keyword], exclusions[at].words) {
          @has(keyword, at)
        }
      }
    }
}

pub fn Filing.new(exclusions: [Keyword], group: Size, router: Router) -> Filing {
  require group < router.groups.size
  claim result.is_of(exclusions, router.groups[group].keywords)

  var filing = Filing { open: [], exact: Map() }
  for at, exclusion in exclusions {
    if exclusion.kind == :exact {
      filing.add_exact(at, router.matching_keywords(group, exclusion.words))
    } else {
      filing.open.push(at)
    }
  }

  filing
}

fn Filing.add_exact(edit self, exclusion: Size, keywords: [Size]) {
  claim @is_with(old self, exclusion, keywords)

  for done, keyword in keywords {
    invariant @is_with(old self, exclusion, keywords[..done])

    @exact.get_or_insert(keyword, []).push(exclusion)
  }
}

// All that has changed is that the exclusion is now under these keywords.
spec fn Filing.is_with(self, before: Filing, exclusion: Size, keywords: [Size]) -> Bool {
  every keyword: Size {
    every at: Size {
      @has(keyword, at) == (before.has(keyword, at) or (at == exclusion and keywords.has(keyword)))
    }
  }
}

// Goes through the exclusions that are under one keyword.
pub type Cursor { open: [Size], exact: [Size] }

pub spec fn Cursor.has(self, exclusion: Size) -> Bool {
  @open.has(exclusion) or @exact.has(exclusion)
}

pub spec fn Cursor.size(self) -> Int { @open.size + @exact.size }

pub fn Filing.under(self, keyword: Size) -> Cursor {
  claim every at: Size { result.has(at) == @has(keyword, at) }

  Cursor { open: @open, exact: if @exact.get(keyword) is some(filed) { filed } else { [] } }
}

// The positions come in order, which decides the lost search that a report shows.
pub fn Cursor.next(edit self) -> Size? {
  claim every at: Size { (old self).has(at) == (@has(at) or result == at) }
  claim if result is none { @size() == 0 } else { @size() < (old self).size() }

  if @exact.first() is some(at) and (@open.is_empty() or at < @open[0]) {
    @exact = @exact[1..]
    return at
  }

  at = try @open.first()
  @open = @open[1..]
  at
}
