// Groups that are switched off.
import random
import server/scenarios { CommandResult, run_command }
import /src/campaign
import /src/main { crlf, live_shoes, refusal, sheet_rows, with_files }
import /src/plan
import /src/samples { report_on }
import /src/sheet
import ./helpers/author { Author, Run, run }
import ./helpers/sections { lines_under }

test "a group that's off has no rows, isn't given way to, and is only in the table" with scenarios {
  text = """
    campaign C
    exclude any-order free
    group Sale
      priority 1
      limit 0
      any-order \{cheap|cheap red|free} shoes
      exact shoes
      off
    group Shoes
      any-order shoes
    group Tied
      off
      any-order shoes
    """
  with_files(text, () => {
    expect run_command("in -o out -v") == CommandResult {
      exit_code: 0,
      stdout: """
        Group       Priority  Keywords  Exclusions  Rows  Limit  Dropped  Added
        Sale (off)         1         0           0     0      0        0      0
        Shoes              0         1           1     2      -        0      0
        Tied (off)         0         0           0     0      -        0      0

        """,
    }

    expect sheet_rows() == ["C,Shoes,shoes,Broad", "C,Shoes,free,Negative Broad"]
  })
}

test "if every group is off, the sheet is just its header" with scenarios {
  text = """
    campaign Shop
    limit 10

    group Sale
      off
      any-order cheap shoes

    search cheap shoes
    """
  rows = crlf("""
    Campaign,Ad Group,Keyword,Criterion Type
    """)
  printed = """
    Group       Priority  Keywords  Exclusions  Rows  Limit  Dropped  Added
    Sale (off)         0         0           0     0     10        0      0

    Sample searches
      "cheap shoes" -> no ad
        Sale: would match, but is off

    """
  with_files(text, () => {
    expect run_command("in --out /dev/stdout")
      == CommandResult { exit_code: 0, stdout: rows + printed }
  })
}

test "a misplaced off, or a mistake in a group that's off, is refused with its line"
    with scenarios {
  (lines, message) = each(
    (
      "  off\n  any-order \{colour} sandals",
      `6: no list called "colour" is defined above this line`,
    ),
    ("  off\n  any-order sandals\n  off", "7: the group is already off"),
    ("  any-order sandals\noff", "6: this line has to be indented below a group"),
  )
  with_files("campaign Shop\ngroup Shoes\n  any-order shoes\ngroup Sale\n{lines}\n", () => {
    expect refusal() == "keywords: in:{message}\n"
  })
}

test "a trace names a group that's off, unless a written exclusion turns the search away"
    with scenarios {
  text = """
    campaign Shop
    exclude any-order free

    group Running
      priority 2
      any-order running shoes

    group Shoes
      priority 1
      any-order shoes

    group Clearance
      limit 1
      off  # until the spring
      any-order \{shoes|sandals}
      exact cheap sandals
      exclude any-order kids

    search running shoes
    search cheap sandals
    search kids sandals
    search free sandals
    """
  rows = crlf("""
    Campaign,Ad Group,Keyword,Criterion Type
    Shop,Running,running shoes,Broad
    Shop,Running,free,Negative Broad
    Shop,Shoes,shoes,Broad
    Shop,Shoes,free,Negative Broad
    Shop,Shoes,running,Negative Broad
    """)
  printed = """
    Group            Priority  Keywords  Exclusions  Rows  Limit  Dropped  Added
    Running                 2         1           1     2      -        0      0
    Shoes                   1         1           2     3      -        0      1
    Clearance (off)         0         0           0     0      1        0      0

    Added exclusions
      Shoes: any-order "running"

    Sample searches
      "running shoes" -> Running
        Running: matches any-order "running shoes"
        Shoes: matches any-order "shoes", blocked by added any-order "running"
        Clearance: would match, but is off
      "cheap sandals" -> no ad
        Clearance: would match, but is off
      "kids sandals" -> no ad
      "free sandals" -> no ad

    """
  with_files(text, () => {
    expect run_command("in --out /dev/stdout --verbose")
      == CommandResult { exit_code: 0, stdout: rows + printed }
  })
}

test "groups that are off come last in a trace, in the campaign's order" with scenarios {
  text = """
    campaign Shop

    group Winter sale
      phrase \{cheap|half off} boots
      off

    group Boots
      any-order boots
      exact off road shoes

    group Outlet
      off
      any-order cheap

    search cheap boots
    search off road shoes
    """
  rows = crlf("""
    Campaign,Ad Group,Keyword,Criterion Type
    Shop,Boots,boots,Broad
    Shop,Boots,off road shoes,Exact
    """)
  printed = """
    Group              Priority  Keywords  Exclusions  Rows  Limit  Dropped  Added
    Winter sale (off)         0         0           0     0      -        0      0
    Boots                     0         2           0     2      -        0      0
    Outlet (off)              0         0           0     0      -        0      0

    Sample searches
      "cheap boots" -> Boots
        Boots: matches any-order "boots"
        Winter sale: would match, but is off
        Outlet: would match, but is off
      "off road shoes" -> Boots
        Boots: matches exact "off road shoes"

    """
  with_files(text, () => {
    expect run_command("in --out /dev/stdout")
      == CommandResult { exit_code: 0, stdout: rows + printed }
  })
}

test "a live group that's switched off is removed, and is marked in the report" with scenarios {
  text = """
    campaign Shop

    group Summer sale
      off
      priority 1
      limit 1
      any-order sandals
      exclude any-order free

    group Boots
      priority 1
      any-order \{boots|wellies}

    group Christmas
      off
      any-order slippers

    search sandals
    """
  uploaded = crlf("""
    Campaign,Ad Group,Keyword,Criterion Type
    Shop,Hats,hats,Broad
    Shop,Boots,boots,Broad
    Shop,Boots,wellies,Negative Broad
    Shop,SUMMER SALE,free,Negative Broad
    Shop,SUMMER SALE,sandals,Broad
    """)
  changes = crlf("""
    Action,Campaign,Ad Group,Keyword,Criterion Type
    Add,Shop,Boots,wellies,Broad
    Remove,Shop,Boots,wellies,Negative Broad
    Remove,Shop,Hats,hats,Broad
    Remove,Shop,SUMMER SALE,sandals,Broad
    Remove,Shop,SUMMER SALE,free,Negative Broad
    """)
  printed = """
    Group              Priority  Keywords  Exclusions  Rows  Limit  Dropped  Added
    Summer sale (off)         1         0           0     0      1        0      0
    Boots                     1         2           0     2      -        0      0
    Christmas (off)           0         0           0     0      -        0      0

    Changes since the last upload
      Summer sale (off): keywords +0 -1, exclusions +0 -1
      Boots: keywords +1 -0, exclusions +0 -1
      Hats (gone): keywords +0 -1, exclusions +0 -0

    Searches that lose their ad
      "hats" went to Hats
      "sandals" went to SUMMER SALE

    Sample searches
      "sandals" -> no ad
        Summer sale: would match, but is off
        Before: SUMMER SALE

    """
  with_files(text, uploaded, () => {
    expect run_command("in --since live.csv --changes /dev/stdout")
      == CommandResult { exit_code: 0, stdout: changes + printed }
  })
}

test "a group that's off isn't too large during the update, and is new once it's back on"
    with scenarios {
  text = "campaign Shop\ngroup Shoes\n  limit 1\n  any-order shoes\n"
  uploaded = live_shoes + "Shop,Shoes,boots,Broad\r\nShop,Shoes,free,Negative Broad\r\n"
  with_files(text + "  off\n", uploaded, () => {
    expect run_command("in --since live.csv --out out").exit_code == 0
    expect run_command("in --since out").stdout.ends_with("last upload\n  none\n")
    scenarios.write_file("in", text)
    expect run_command("in --since out").stdout
      .ends_with("  Shoes (new): keywords +1 -0, exclusions +0 -0\n")
  })
}

test "a group that's off has no row, and is only named in the table and the traces" (seed: u64) {
  Run { uploaded, report: printed, .. } = run(seed)
  for ad in uploaded.filter(one => one.is_off()) {
    expect ad.keywords == [] and ad.exclusions == []
    for line in printed.lines().filter(one => one.contains(ad.name)) {
      expect line.starts_with("{ad.name} (off) ")
        or line == "    {ad.name}: would match, but is off"
    }
  }
}

test "switching groups off gives the same sheet as deleting them" (seed: u64) {
  var author = Author {
    rng: random.new(seed),
    has_shorthand: each(false, true),
    has_off_groups: true,
  }

  top = author.write_top()
  var without = copy author.text
  for number in 0..5 {
    start = author.text.size
    if not author.write_group("G{number}", top).is_off() { without += author.text[start..] }
  }

  sheets = [copy author.text, without].map(text => {
    // A file needs at least one group.
    source = campaign.parse(text + "group Last\n exact a\n")
    sheet.to_csv(source.name, plan.compile(source.groups).groups, source.vocabulary)
  })

  expect sheets[0] == sheets[1]
}

test "a group that's off would match a search, even one that it would give to a higher group" {
  expect lines_under("Sample searches", report_on([
    "All; off; any-order shoes",
    "Red; priority 1; any-order red shoes; search red shoes",
  ]))
    == [
      `"red shoes" -> Red`,
      `  Red: matches any-order "red shoes"`,
      "  All: would match, but is off",
    ]
}
