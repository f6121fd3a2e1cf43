// Reading the live sheet, and the changes that turn it into the new one.
import server/scenarios { CommandResult, read_file, run_command }
import /src/main { crlf, live_shoes, refusal, sheet_header, shoes_campaign, with_files }
import ./helpers/model { searches }
import ./helpers/update_model { Upload, ads_in, import_line, upload }

test "the changes are saved beside the whole sheet" with scenarios {
  with_files(shoes_campaign, live_shoes, () => {
    expect run_command("in --since live.csv --changes changes.csv --out out").exit_code == 0
    expect read_file("out") == live_shoes + "Shop,Shoes,second hand,Negative Phrase\r\n"
    expect read_file("changes.csv")
      == "Action,{sheet_header}Add,Shop,Shoes,second hand,Negative Phrase\r\n"
    expect run_command("in --since out --changes changes.csv").exit_code == 0
    expect read_file("changes.csv") == "Action,{sheet_header}"
  })
}

test "everything is added to a live sheet that has no rows" with scenarios {
  text = """
    campaign Shop
    group Shoes
      any-order shoes
      exclude phrase second hand
    search shoes
    """
  uploaded = crlf("""
    Campaign,Ad Group,Keyword,Criterion Type
    """)
  changes = crlf("""
    Action,Campaign,Ad Group,Keyword,Criterion Type
    Add,Shop,Shoes,second hand,Negative Phrase
    Add,Shop,Shoes,shoes,Broad
    """)
  printed = """
    Group  Priority  Keywords  Exclusions  Rows  Limit  Dropped  Added
    Shoes         0         1           1     2      -        0      0

    Changes since the last upload
      Shoes (new): keywords +1 -0, exclusions +1 -0

    Sample searches
      "shoes" -> Shoes
        Shoes: matches any-order "shoes"
        Before: no ad

    """
  with_files(text, uploaded, () => {
    expect run_command("in --since live.csv --changes /dev/stdout")
      == CommandResult { exit_code: 0, stdout: changes + printed }
  })
}

test "a group is replaced by another, and a third one changes" with scenarios {
  text = """
    campaign Shop
    exclude any-order free
    group All shoes
      any-order shoes
      exact boots
    group Trail shoes
      priority 2
      any-order trail shoes
    search red shoes
    search trail shoes
    search blue shoes
    search sandals
    search boots
    """
  uploaded = crlf("""
    Campaign,Ad Group,Keyword,Criterion Type
    Shop,Red shoes,red shoes,Broad
    Shop,Red shoes,free,Negative Broad
    Shop,All shoes,shoes,Broad
    Shop,All shoes,sandals,Exact
    Shop,All shoes,free,Negative Broad
    Shop,All shoes,red,Negative Broad
    """)
  changes = crlf("""
    Action,Campaign,Ad Group,Keyword,Criterion Type
    Add,Shop,Trail shoes,free,Negative Broad
    Add,Shop,All shoes,boots,Exact
    Add,Shop,Trail shoes,trail shoes,Broad
    Remove,Shop,All shoes,red,Negative Broad
    Add,Shop,All shoes,trail,Negative Broad
    Remove,Shop,Red shoes,red shoes,Broad
    Remove,Shop,All shoes,sandals,Exact
    Remove,Shop,Red shoes,free,Negative Broad
    """)
  printed = """
    Group        Priority  Keywords  Exclusions  Rows  Limit  Dropped  Added
    All shoes           0         2           2     4      -        0      1
    Trail shoes         2         1           1     2      -        0      0

    Changes since the last upload
      All shoes: keywords +1 -1, exclusions +1 -1
      Trail shoes (new): keywords +1 -0, exclusions +1 -0
      Red shoes (gone): keywords +0 -1, exclusions +0 -1

    Searches that lose their ad
      "sandals" went to All shoes

    Sample searches
      "red shoes" -> All shoes
        All shoes: matches any-order "shoes"
        Before: Red shoes
      "trail shoes" -> Trail shoes
        All shoes: matches any-order "shoes", blocked by added any-order "trail"
        Trail shoes: matches any-order "trail shoes"
        Before: All shoes
      "blue shoes" -> All shoes
        All shoes: matches any-order "shoes"
      "sandals" -> no ad
        Before: All shoes
      "boots" -> All shoes
        All shoes: matches exact "boots"
        Before: no ad

    """
  with_files(text, uploaded, () => {
    expect run_command("in --since live.csv --changes /dev/stdout")
      == CommandResult { exit_code: 0, stdout: changes + printed }
  })
}

test "what's removed, and where searches went, is spelled as in the live sheet" with scenarios {
  text = """
    campaign Shop
    group Shoes
      any-order red shoes
      phrase trainers
      exclude any-order hoka
    search hoka trainers
    """
  uploaded = crlf("""
    Campaign,Ad Group,Keyword,Criterion Type
    shop,Sale,Hoka Trainers,exact
    Shop,SHOES,shoes red,Broad
    Shop,Shoes,trainers,Phrase
    Shop,Shoes,hoka trainers,Exact
    Shop,Sale,free socks,Exact
    Shop,Sale,free,Negative Broad
    Shop,Sale,hoka trainers,Exact
    """)
  changes = crlf("""
    Action,Campaign,Ad Group,Keyword,Criterion Type
    Add,Shop,Shoes,red shoes,Broad
    Add,Shop,Shoes,hoka,Negative Broad
    Remove,shop,Sale,Hoka Trainers,exact
    Remove,Shop,SHOES,shoes red,Broad
    Remove,Shop,Shoes,hoka trainers,Exact
    Remove,Shop,Sale,free socks,Exact
    Remove,Shop,Sale,free,Negative Broad
    """)
  printed = """
    Group  Priority  Keywords  Exclusions  Rows  Limit  Dropped  Added
    Shoes         0         2           1     3      -        0      0

    Changes since the last upload
      Shoes: keywords +1 -2, exclusions +1 -0
      Sale (gone): keywords +0 -2, exclusions +0 -1

    Searches that lose their ad
      "hoka trainers" went to Sale and SHOES

    Sample searches
      "hoka trainers" -> no ad
        Shoes: matches phrase "trainers", blocked by its own any-order "hoka"
        Before: Sale and SHOES

    """
  with_files(text, uploaded, () => {
    expect run_command("in --since live.csv --changes /dev/stdout")
      == CommandResult { exit_code: 0, stdout: changes + printed }
  })
}

test "a live sheet that's only spelled and laid out differently has no changes" with scenarios {
  text = """
    campaign Shoe shop
    group Boots, tall
      phrase riding boots
      exclude exact free riding boots
    search black riding boots
    """
  uploaded = """
    \u{feff}keyword,Max CPC,Criterion  Type,Ad Group,Campaign
    Free Riding Boots,,negative exact,"BOOTS,  tall",shoe shop

    [hats],0.20,Smart,,Hat shop
    riding  boots,0.50,Phrase,"Boots, tall",Shoe shop
    Riding boots,0.50,Phrase,"Boots, tall",Shoe shop

    """
  changes = crlf("""
    Action,Campaign,Ad Group,Keyword,Criterion Type
    """)
  printed = """
    Group        Priority  Keywords  Exclusions  Rows  Limit  Dropped  Added
    Boots, tall         0         1           1     2      -        0      0

    Changes since the last upload
      none

    Sample searches
      "black riding boots" -> Boots, tall
        Boots, tall: matches phrase "riding boots"

    """
  with_files(text, uploaded, () => {
    expect run_command("in --since live.csv --changes /dev/stdout")
      == CommandResult { exit_code: 0, stdout: changes + printed }
  })
}

test "a live sheet that can't be used is refused, with its file and line" with scenarios {
  (uploaded, message) = each(
    (
      live_shoes + "\r\nShop,Shoes,\{red|blue} shoes,Exact\r\n",
      "live.csv:4: a keyword can't contain \{",
    ),
    (sheet_header + "Hats,Hats,hats,Exact", `live.csv: no row is of the campaign "Shop"`),
  )
  with_files(shoes_campaign, uploaded, () => {
    expect refusal("in --since live.csv --changes changes.csv --out out") == "keywords: {message}\n"
  })
}

test "a file of changes is refused as the live sheet" with scenarios {
  uploaded = "Action,{sheet_header}Add,Shop,Shoes,shoes,Broad\r\nRemove,Shop,Shoes,boots,Broad\r\n"
  with_files("campaign Shop\ngroup Shoes\n  any-order shoes\n", uploaded, () => {
    expect refusal("in --since live.csv" + each("", " --changes changes.csv --out out"))
      == `keywords: live.csv:1: there's a column called "Action", as in a file of changes: give `
        + "--since the whole sheet that was last uploaded\n"
  })
}

test "the changes give the new sheet, and no search loses its ad on the way" (seed: u64) {
  Upload { before, after, changes, .. } = upload(seed)
  var lines = copy before, served = copy searches
  for ads in [ads_in(before), ads_in(after)] {
    served.retain(search => ads.any(ad => ad.takes(search)))
  }

  for change in changes {
    import_line(change, edit lines)
    ads = ads_in(lines)
    expect served.first_where(search => not ads.any(ad => ad.takes(search))) is none
  }

  expect lines.map(line => line.meaning()).sorted() == after.map(line => line.meaning()).sorted()
}

test "the changes are the six steps, each in its sheet's order and spelling" (seed: u64) {
  Upload { before, after, changes, .. } = upload(seed)
  added = after.filter(line => not line.is_in(before))
  removed = before.filter(line => not line.is_in(after))
  expect changes
    == [
      ("Add", added.filter(line => line.is_exclusion() and not line.has_group_in(before))),
      ("Add", added.filter(line => not line.is_exclusion())),
      ("Remove", removed.filter(line => line.is_exclusion() and line.has_group_in(after))),
      ("Add", added.filter(line => line.is_exclusion() and line.has_group_in(before))),
      ("Remove", removed.filter(line => not line.is_exclusion())),
      ("Remove", removed.filter(line => line.is_exclusion() and not line.has_group_in(after))),
    ].flat_map(((action, lines)) => lines.map(line => "{action},{line.cells()}"))
}
