// What the report says about an update.
import server/scenarios { CommandResult, run_command }
import /src/main { crlf, with_files }
import ./helpers/sections { lines_under, overlaps_title, unreachable_title }
import ./helpers/update_model { upload }

test "two groups swap their priorities, and no changes are saved" with scenarios {
  text = """
    campaign Shop
    group Brand
      priority 1
      any-order nike shoes
    group Colour
      priority 2
      any-order red shoes
    search red nike shoes
    """
  uploaded = crlf("""
    Campaign,Ad Group,Keyword,Criterion Type
    Shop,Brand,nike shoes,Broad
    Shop,Colour,red shoes,Broad
    Shop,Colour,nike,Negative Broad
    """)
  printed = """
    Group   Priority  Keywords  Exclusions  Rows  Limit  Dropped  Added
    Brand          1         1           1     2      -        0      1
    Colour         2         1           0     1      -        0      0

    Changes since the last upload
      Brand: keywords +0 -0, exclusions +1 -0
      Colour: keywords +0 -0, exclusions +0 -1

    Sample searches
      "red nike shoes" -> Colour
        Brand: matches any-order "nike shoes", blocked by added any-order "red"
        Colour: matches any-order "red shoes"
        Before: Brand

    """
  with_files(text, uploaded, () => {
    expect run_command("in --since live.csv") == CommandResult { exit_code: 0, stdout: printed }
  })
}

test "with a live sheet, the report gains just the changes and their effects" (seed: u64) {
  found = upload(seed)
  var expected = Text(found.usual.cut_text("\n\n").0) + "\n"
  for (title, lines) in [
    ("Changes since the last upload", found.change_lines()),
    ("Searches that lose their ad", found.loss_lines()),
    ("Dropped keywords", lines_under("Dropped keywords", found.usual)),
    ("Added exclusions", lines_under("Added exclusions", found.usual)),
    ("Sample searches", found.trace_lines()),
    (overlaps_title, lines_under(overlaps_title, found.usual)),
    (unreachable_title, lines_under(unreachable_title, found.usual)),
    ("Over the size limit", found.size_lines()),
  ] {
    if lines.size > 0 { expected += "\n{title}\n  {lines.join("\n  ")}\n" }
  }

  expect found.report == expected
}
