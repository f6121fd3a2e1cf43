// The report's table, the keywords that no search can reach, and what --verbose adds.
import server/scenarios { CommandResult, run_command }
import /src/main { sheet_header, with_files }

test "the verbose report has what was dropped and added, before its warnings" with scenarios {
  text = """
    campaign Shop
    limit 4
    group Shoes
      priority 1
      exact red shoes
      phrase \{red|} shoes
    group Red
      phrase red \{shoes|boots}
      exact free hats
      exclude any-order free
    """
  printed = """
    Group  Priority  Keywords  Exclusions  Rows  Limit  Dropped  Added
    Shoes         1         1           0     1      4        2      0
    Red           0         3           2     5      4        0      1

    Dropped keywords
      Shoes: phrase "red shoes" is covered by phrase "shoes"
      Shoes: exact "red shoes" is covered by phrase "shoes"

    Added exclusions
      Red: phrase "shoes"

    Keywords that no search can reach
      Red: phrase "red shoes" is blocked by added phrase "shoes"
      Red: exact "free hats" is blocked by its own any-order "free"

    Over the size limit
      Red has 5 rows, and its limit is 4

    """
  with_files(text, () => {
    expect run_command("in --verbose") == CommandResult {
      exit_code: 1,
      stdout: printed,
      stderr: "keywords: over the size limit: Red\n",
    }
  })
}

test "the searches that lose their ad and the unreachable keywords are each cut short"
    with scenarios {
  sizes = List.filled_by(22, at => "{at + 1}")
  text = """
    campaign Shop
    list size = {sizes[..21].join(", ")}
    group Boots
      exact size \{size} boots
      exclude any-order size
    """
  uploaded = sheet_header + sizes.map(size => "Shop,Boots,size {size} boots,Exact\r\n").join("")
  shown = sizes[..20].map(size => "\"size {size} boots\"")
  blocked = `is blocked by its own any-order "size"`
  printed = """
    Group  Priority  Keywords  Exclusions  Rows  Limit  Dropped  Added
    Boots         0        21           1    22      -        0      0

    Changes since the last upload
      Boots: keywords +0 -1, exclusions +1 -0

    Searches that lose their ad
      {shown.map(search => "{search} went to Boots").join("\n  ")}
      and 2 more searches, which --verbose lists

    Keywords that no search can reach
      {shown.map(words => "Boots: exact {words} {blocked}").join("\n  ")}
      and 1 more keyword of Boots, which --verbose lists

    """
  with_files(text, uploaded, () => {
    expect run_command("in --since live.csv") == CommandResult { exit_code: 0, stdout: printed }
  })
}
