// Which spellings are the same word, and which characters are refused, wherever text is read.
import server/scenarios { CommandResult, run_command }
import /src/main { crlf, live_shoes, refusal, sheet_header, sheet_rows, with_files }

// A campaign, a live sheet and a command, with a % wherever a word is read.
const word_places = """
  campaign Shop
  exclude exact % free
  list kind = % boots,
    % hats
  list men's = sandals
  group Shoes
    priority 1
    phrase % \{kind}
    exact \{%|kids} shoes
  group All
    any-order %
    exclude any-order cheap %
  search % boots
  ---{sheet_header}Shop,All,%,Broad
  ---in --out /dev/stdout --since live.csv --verbose --search "%"
  """

// Runs that command with `word` in one of the places, and `usual` in the others.
fn run_with_word(word: Str, place: Int, usual: Str) -> CommandResult {
  parts = word_places.split('%').list()
  filled = parts[..=place].join(usual) + word + parts[place + 1..].join(usual)
  [text, uploaded, command] = filled.split_text("---").list() else panic("there are three")
  scenarios.write_file("in", text)
  scenarios.write_file("live.csv", uploaded)
  run_command(command)
}

test "a curly apostrophe is a straight one in a word, but not in a name" with scenarios {
  text = """
    campaign Shop
    group Men’s
      priority 1
      any-order \{men's|men’s} shoes
    group All
      any-order shoes
      exclude any-order women’s
    search women's shoes
    search men‘s running shoes
    search shoes.
    """
  with_files(text, () => {
    expect run_command("in -o out") == CommandResult {
      exit_code: 0,
      stdout: """
        Group  Priority  Keywords  Exclusions  Rows  Limit  Dropped  Added
        Men’s         1         1           0     1      -        1      0
        All           0         1           2     3      -        0      1

        Sample searches
          "women's shoes" -> no ad
            All: matches any-order "shoes", blocked by its own any-order "women's"
          "men's running shoes" -> Men’s
            Men’s: matches any-order "men's shoes"
            All: matches any-order "shoes", blocked by added any-order "men's"
          "shoes." -> no ad

        """,
    }

    expect sheet_rows() == [
      "Shop,Men’s,men's shoes,Broad",
      "Shop,All,shoes,Broad",
      "Shop,All,women's,Negative Broad",
      "Shop,All,men's,Negative Broad",
    ]
  })
}

test "a live row that only differs in an apostrophe stays, and one that goes is spelled as it was"
    with scenarios {
  text = "campaign Shop\ngroup Boots\n  exact men's boots\n  exact women’s boots\n"
  uploaded = crlf("""
    Campaign,Ad Group,Keyword,Criterion Type
    Shop,Boots,men’s boots,Exact
    Shop,Boots,women's boots,Exact
    Shop,Boots,Kid’s boots,Exact
    """)
  changes = "Action,{sheet_header}Remove,Shop,Boots,Kid’s boots,Exact\r\n"
  printed = """
    Group  Priority  Keywords  Exclusions  Rows  Limit  Dropped  Added
    Boots         0         2           0     2      -        0      0

    Changes since the last upload
      Boots: keywords +0 -1, exclusions +0 -0

    Searches that lose their ad
      "kid's boots" went to Boots

    """
  with_files(text, uploaded, () => {
    expect run_command("in --since live.csv --changes /dev/stdout")
      == CommandResult { exit_code: 0, stdout: changes + printed }
  })
}

test "a live row stays however its letters were typed, and one in both apostrophes is removed once"
    with scenarios {
  text = """
    campaign Shop
    group Shoes
      exact \u{130}zmir cafe\u{301}
      exact \u{6a9}\u{641}\u{634}\u{200c}\u{647}\u{627}
      exact e\u{301}\u{200d}x
    """
  uploaded = sheet_header + crlf("""
    Shop,Shoes,izmir CAF\u{c9},Exact
    Shop,Shoes,\u{6a9}\u{641}\u{634}\u{200c}\u{647}\u{627},Exact
    Shop,Shoes,\u{e9}\u{200d}x,Exact
    Shop,Shoes,Men’s shoes,Exact
    Shop,Shoes,men's shoes,Exact
    """)
  changes = "Action,{sheet_header}Remove,Shop,Shoes,Men’s shoes,Exact\r\n"
  printed = """
    Group  Priority  Keywords  Exclusions  Rows  Limit  Dropped  Added
    Shoes         0         3           0     3      -        0      0

    Changes since the last upload
      Shoes: keywords +0 -1, exclusions +0 -0

    Searches that lose their ad
      "men's shoes" went to Shoes

    """
  with_files(text, uploaded, () => {
    expect run_command("in --since live.csv --changes /dev/stdout")
      == CommandResult { exit_code: 0, stdout: changes + printed }
  })
}

test "a run is the same with a curly apostrophe as with a straight one, in any word and place"
    with scenarios {
  start = each("", "men", "\u{3a3}\u{3a3}", "I\u{307}")
  end = each("", "s", "'", "\u{301}", "\u{200d}", "\u{fe0f}")
  curly = each("‘", "’")
  usual = "{start}'{end}".replace("\u{200d}", "").replace("\u{fe0f}", "")
  with_files("", () => {
    for place in 0..word_places.count("%") {
      expect run_with_word("{start}{curly}{end}", place, usual)
        == run_with_word("{start}'{end}", place, usual)
    }
  })
}

test "a choice that's a list's name with a curly apostrophe is refused" with scenarios {
  text = "campaign Shop\nlist men's = boots, brogues\ngroup Shoes\n  exact \{men’s|kids} sale\n"
  with_files(text, () => {
    expect refusal().starts_with(`keywords: in:4: "men's" is a list`)
  })
}

test "a sample search needs a word, and is then refused for a joiner after a curly apostrophe"
    with scenarios {
  text = "campaign Shop\ngroup Shoes\n  any-order shoes\n"
  with_files(text, () => {
    expect refusal("in --search '\r'") == "keywords: --search needs at least one word\n"
    expect refusal("in --search 'men’\u{200d}s shoes'")
      == "keywords: --search has an invisible character\n"
    scenarios.write_file("in", "{text}search men’\u{200d}s shoes\n")
    expect refusal() == "keywords: in:4: the line has an invisible character, U+200D\n"
  })
}

test "a Braille blank or a mark left by pasting is refused like any invisible character"
    with scenarios {
  code = each(0x2800, 0xfff9, 0xfffa, 0xfffb, 0xfffc)
  c = Char.of(u32(code)) else panic("it's a character")
  said = "an invisible character, U+{code.hex(4).upper_ascii()}\n"
  text = "campaign Shop\ngroup Shoes\n  any-order shoes\n"
  with_files(text, "{live_shoes}Shop,Shoes,{c}free,Negative Broad\r\n", () => {
    expect refusal("in --since live.csv") == "keywords: live.csv:3: the keyword has {said}"
    expect refusal("in --search free{c}") == "keywords: --search has an invisible character\n"
    scenarios.write_file("in", "{text}  exclude any-order free{c}\n")
    expect refusal("in --search 'free shoes'") == "keywords: in:4: the line has {said}"
  })
}
