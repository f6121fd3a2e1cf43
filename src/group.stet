// An ad group as its author wrote it, with the patterns expanded.
import ./keyword { Keyword }

pub data Group {
  name: Text,
  priority: Int = 0,
  limit: Size? = none,  // the most rows that it may have in the sheet
  keywords: List<Keyword> = [],
  exclusions: List<Keyword> = [],
}
