// No group exceeds its size limit without being reported, in the end or during an update.
import server/scenarios { CommandResult, read_file, run_command }
import /src/main { crlf, sheet_header, sheet_rows, with_files }
import ./helpers/author { Run, run }

test "a group that an added exclusion takes past its limit is reported, and isn't cut"
    with scenarios {
  text = """
    campaign C
    limit 2
    group Over
      any-order \{shoes|boots}
    group Full
      priority 1
      phrase \{red|blue|red} shoes
    """
  with_files(text, () => {
    expect run_command("in -o out") == CommandResult {
      exit_code: 1,
      stdout: """
        Group  Priority  Keywords  Exclusions  Rows  Limit  Dropped  Added
        Over          0         2           2     4      2        0      2
        Full          1         2           0     2      2        1      0

        Over the size limit
          Over has 4 rows, and its limit is 2

        """,
      stderr: "keywords: over the size limit: Over\n",
    }

    expect sheet_rows().size == 6
  })
}

test "every oversized group is named, even if the sheet can't be saved" with scenarios {
  text = """
    campaign C
    limit 0
    group First
      exact a
    group Fits
      limit 1
      exact b
    group Last
      exact c
    """
  with_files(text, () => {
    expect run_command("in -o x/out") == CommandResult {
      exit_code: 3,
      stderr: "keywords: over the size limit: First, Last\nkeywords: x/out: no such file or folder\n",
    }
  })
}

test "a group that's only too large during the update is reported" with scenarios {
  text = """
    campaign Shop
    limit 2
    group Boots
      exact \{tall|short} boots
    group Hats
      phrase hats
      exclude any-order jobs
    group Socks
      exact socks
    """
  uploaded = crlf("""
    Campaign,Ad Group,Keyword,Criterion Type
    Shop,Boots,red boots,Exact
    Shop,Boots,blue boots,Exact
    Shop,Hats,hats,Phrase
    Shop,Hats,free,Negative Broad
    Shop,Socks,socks,Exact
    Shop,Socks,free,Negative Broad
    Shop,Socks,jobs,Negative Broad
    Shop,Socks,diy,Negative Broad
    """)
  changes = crlf("""
    Action,Campaign,Ad Group,Keyword,Criterion Type
    Add,Shop,Boots,tall boots,Exact
    Add,Shop,Boots,short boots,Exact
    Remove,Shop,Hats,free,Negative Broad
    Remove,Shop,Socks,free,Negative Broad
    Remove,Shop,Socks,jobs,Negative Broad
    Remove,Shop,Socks,diy,Negative Broad
    Add,Shop,Hats,jobs,Negative Broad
    Remove,Shop,Boots,red boots,Exact
    Remove,Shop,Boots,blue boots,Exact
    """)
  printed = """
    Group  Priority  Keywords  Exclusions  Rows  Limit  Dropped  Added
    Boots         0         2           0     2      2        0      0
    Hats          0         1           1     2      2        0      0
    Socks         0         1           0     1      2        0      0

    Changes since the last upload
      Boots: keywords +2 -2, exclusions +0 -0
      Hats: keywords +0 -0, exclusions +1 -1
      Socks: keywords +0 -0, exclusions +0 -3

    Searches that lose their ad
      "red boots" went to Boots
      "blue boots" went to Boots

    Over the size limit
      Boots reaches 4 rows during the update, and its limit is 2

    """
  with_files(text, uploaded, () => {
    expect run_command("in --since live.csv --changes /dev/stdout") == CommandResult {
      exit_code: 1,
      stdout: changes + printed,
      stderr: "keywords: over the size limit: Boots\n",
    }
  })
}

test "groups that are too large at any time are listed together, and the changes are saved whole"
    with scenarios {
  text = """
    campaign Shop
    limit 2
    group Swaps
      exact \{a|b}
    group Over
      exact \{c|d|e}
    group Starts over
      exact f
      exclude exact g
    """
  uploaded = sheet_header + crlf("""
    Shop,Starts over,f,Exact
    Shop,Starts over,x,Exact
    Shop,Starts over,y,Exact
    Shop,Starts over,z,Negative Exact
    Shop,Over,x,Exact
    Shop,Swaps,x,Exact
    """)
  with_files(text, uploaded, () => {
    ended = run_command("in --since live.csv --changes changes.csv")
    expect ended.exit_code == 1
    expect ended.stderr == "keywords: over the size limit: Swaps, Over, Starts over\n"
    expect ended.stdout.ends_with("""
      Over the size limit
        Swaps reaches 3 rows during the update, and its limit is 2
        Over has 3 rows, and its limit is 2
        Starts over reaches 4 rows during the update, and its limit is 2

      """)
    expect read_file("changes.csv")?.lines().size == 1 + 6 + 5
    expect run_command("in --since live.csv") == ended
  })
}

test "a group is reported just when it has more rows than its limit" (seed: u64) {
  Run { uploaded, report: printed, .. } = run(seed)
  for ad in uploaded {
    rows = ad.keywords.size + ad.exclusions.size
    expect printed.contains("\n  {ad.name} has {rows} row")
      == (ad.limit is some(limit) and rows > limit)
  }
}
