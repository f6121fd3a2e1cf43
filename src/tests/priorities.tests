// Added exclusions send a search to the highest group that accepts it, and lose none.
import server/scenarios { CommandResult, run_command }
import /src/main { crlf, sheet_rows, with_files }
import /src/samples { report_on }
import ./helpers/author { Run, run }
import ./helpers/model { searches }
import ./helpers/sections { lines_under }

test "a search for red running shoes reaches only the most specific ad" with scenarios {
  text = """
    campaign C
    group Shoes
      any-order shoes
    group Running
      priority 1
      any-order running shoes
    group Red running
      priority 2
      any-order red running shoes
    search red running shoes
    """
  with_files(text, () => {
    expect run_command("in -o out -v").stdout.contains("""
      Added exclusions
        Shoes: any-order "running"
        Running: any-order "red"

      Sample searches
        "red running shoes" -> Red running
          Shoes: matches any-order "shoes", blocked by added any-order "running"
          Running: matches any-order "running shoes", blocked by added any-order "red"
          Red running: matches any-order "red running shoes"
      """)
    expect sheet_rows() == [
      "C,Shoes,shoes,Broad",
      "C,Shoes,running,Negative Broad",
      "C,Running,running shoes,Broad",
      "C,Running,red,Negative Broad",
      "C,Red running,red running shoes,Broad",
    ]
  })
}

test "a group gives way in full if others take all that the higher one excludes" with scenarios {
  text = """
    campaign Shop
    group All
      any-order shoes
    group Red
      priority 1
      any-order red shoes
      exclude exact red shoes sale
      exclude any-order kids
    group Kids
      priority 2
      any-order kids shoes
    group Sale
      priority 2
      exact red shoes sale
    """
  rows = crlf("""
    Campaign,Ad Group,Keyword,Criterion Type
    Shop,All,shoes,Broad
    Shop,All,red,Negative Broad
    Shop,All,kids,Negative Broad
    Shop,Red,red shoes,Broad
    Shop,Red,kids,Negative Broad
    Shop,Red,red shoes sale,Negative Exact
    Shop,Kids,kids shoes,Broad
    Shop,Sale,red shoes sale,Exact
    """)
  printed = """
    Group  Priority  Keywords  Exclusions  Rows  Limit  Dropped  Added
    All           0         1           2     3      -        0      2
    Red           1         1           2     3      -        0      0
    Kids          2         1           0     1      -        0      0
    Sale          2         1           0     1      -        0      0

    """
  with_files(text, () => {
    expect run_command("in --out /dev/stdout")
      == CommandResult { exit_code: 0, stdout: rows + printed }
  })
}

test "a group gains no search, and only loses one to a higher group that gets it" (seed: u64) {
  Run { written, uploaded, .. } = run(seed)
  for search in searches {
    for at, ad in uploaded {
      if ad.takes(search) {
        expect written[at].takes(search)
      } else if written[at].takes(search) {
        expect uploaded.any(other => other.priority > ad.priority and other.takes(search))
      }
    }
  }
}

test "the words of any keyword that was written only reach the highest groups" (seed: u64) {
  Run { written, uploaded, .. } = run(seed)
  for term in written.flat_map(ad => ad.keywords) {
    top = written.filter(ad => ad.takes(term.words)).map(ad => ad.priority).max()
    expect uploaded.all(ad => ad.priority == top or not ad.takes(term.words))
  }
}

test "a dropped keyword's own words still go to the highest group" {
  expect lines_under("Sample searches", report_on([
    "All; any-order shoes",
    "Red; priority 1; any-order red shoes; exact red running shoes; exclude any-order cheap",
    "Hats; exact hats; search red running shoes",
  ]))[0] == `"red running shoes" -> Red`
}
