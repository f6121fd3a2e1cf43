// Files a rival's gaps, which safety.stet defines, under those of its keywords that they may share
// a search with. A rival may have an exact gap for each of its keywords, and no keyword then has to
// go through the others'.
import ./keyword { Keyword, matches }
import ./router { Router }

// Each list has positions among the gaps, in order.
pub type Filing {
  inexact: List<Size>,           // the phrase and any-order ones, which are under every keyword
  exact: Map<Size, List<Size>>,  // by the position of each keyword that matches their words
}

pub spec fn Filing.has(self, keyword: Size, gap: Size) -> Bool {
  @inexact.has(gap) or (@exact.get(keyword) is some(filed) and filed.has(gap))
}

// Only gaps are filed, and none is missing from a keyword that it may share a search with.
pub spec fn Filing.is_of(self, gaps: [Keyword], keywords: [Keyword]) -> Bool {
  (every keyword: Size {
    every at: Size {
      if @has(keyword, at) { at < gaps.size }
    }
  })
    and every at in 0..gaps.size {
      every keyword in 0..keywords.size {
        if gaps[at].kind != :exact or matches(keywords[keyword], gaps[at].words) {
          @has(keyword, at)
        }
      }
    }
}

// `rival` is its position among the router's groups.
pub fn Filing.new(gaps: [Keyword], rival: Size, router: Router) -> Filing {
  require rival < router.groups.size
  claim result.is_of(gaps, router.groups[rival].keywords)

  var filing = Filing { inexact: [], exact: Map() }
  for at, gap in gaps {
    if gap.kind == :exact {
      filing.add_exact(at, router.matching_keywords(rival, gap.words))
    } else {
      filing.inexact.push(at)
    }
  }

  filing
}

fn Filing.add_exact(edit self, gap: Size, keywords: [Size]) {
  claim @is_with(old self, gap, keywords)

  for done, keyword in keywords {
    invariant @is_with(old self, gap, keywords[..done])

    @exact.get_or_insert(keyword, []).push(gap)
  }
}

// All that has changed is that the gap is now under these keywords.
spec fn Filing.is_with(self, before: Filing, gap: Size, keywords: [Size]) -> Bool {
  every keyword: Size {
    every at: Size {
      @has(keyword, at) == (before.has(keyword, at) or (at == gap and keywords.has(keyword)))
    }
  }
}

// Goes through the gaps that are under one keyword.
pub type Cursor { inexact: [Size], exact: [Size] }

pub spec fn Cursor.has(self, gap: Size) -> Bool { @inexact.has(gap) or @exact.has(gap) }

pub spec fn Cursor.size(self) -> Int { @inexact.size + @exact.size }

pub fn Filing.under(self, keyword: Size) -> Cursor {
  claim every at: Size { result.has(at) == @has(keyword, at) }

  Cursor { inexact: @inexact, exact: if @exact.get(keyword) is some(filed) { filed } else { [] } }
}

pub Cursor is Iterator {
  // The positions come in order, which decides the lost search that a report shows.
  fn next(edit self) -> Size? {
    claim every at: Size { (old self).has(at) == (@has(at) or result == at) }
    claim if result is none { @size() == 0 } else { @size() < (old self).size() }

    if @exact.first() is some(at) and (@inexact.is_empty() or at < @inexact[0]) {
      @exact = @exact[1..]
      return at
    }

    at = try @inexact.first()
    @inexact = @inexact[1..]
    at
  }
}
