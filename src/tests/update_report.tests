// What the report says about an update.
import server/scenarios { CommandResult, run_command }
import /src/main { crlf, with_files }

test "two groups swap their priorities, and no changes are saved" with scenarios {
  text = """
    campaign Shop
    group Brand
      priority 1
      any-order nike shoes
    group Colour
      priority 2
      any-order red shoes
    search red nike shoes
    """
  uploaded = crlf("""
    Campaign,Ad Group,Keyword,Criterion Type
    Shop,Brand,nike shoes,Broad
    Shop,Colour,red shoes,Broad
    Shop,Colour,nike,Negative Broad
    """)
  printed = """
    Group   Priority  Keywords  Exclusions  Rows  Limit  Dropped  Added
    Brand          1         1           1     2      -        0      1
    Colour         2         1           0     1      -        0      0

    Changes since the last upload
      Brand: keywords +0 -0, exclusions +1 -0
      Colour: keywords +0 -0, exclusions +0 -1

    Sample searches
      "red nike shoes" -> Colour
        Brand: matches any-order "nike shoes", blocked by added any-order "red"
        Colour: matches any-order "red shoes"
        Before: Brand

    """
  with_files(text, uploaded, () => {
    expect run_command("in --since live.csv") == CommandResult { exit_code: 0, stdout: printed }
  })
}
