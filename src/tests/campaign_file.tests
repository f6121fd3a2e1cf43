// Lists, choices and comments in the campaign file, and its limit on combinations.
import random
import server/scenarios { CommandResult, run_command }
import /src/campaign
import /src/main { refusal, sheet_rows, with_files }
import ./helpers/author { Author, Slip, any_author }

const digits = "campaign Shop\nlist digit = 0, 1, 2, 3, 4, 5, 6, 7, 8, 9\n"

const million = `{digit} {digit} {digit} {digit} {digit} {digit}`

fn refused_line(text: Str) -> Int? {
  _ = campaign.parse(text) catch e { return e.line }
  none
}

test "a list's name among an exclusion's choices is refused" with scenarios {
  text = """
    campaign Shop
    list rivals = nike, adidas
    list junk = free, jobs
    group Shoes
      any-order shoes
      exclude any-order \{rivals|junk}
    search free shoes
    """
  with_files(text, () => {
    expect refusal()
      == `keywords: in:6: "rivals" is a list, so it can't be a choice: write {rivals} in a pattern `
        + `of its own, or {rivals?} to make it optional, or rename the list if you meant the word`
        + "\n"
  })
}

test "a list's name beside an empty choice is refused, however it's typed" with scenarios {
  text = """
    campaign Shop
    list shoe colour = red, blue
    list product = boots,
      \{ Shoe  Colour |} shoes
    group Shoes
      exact \{product}
    """
  with_files(text, () => {
    expect refusal().starts_with(`keywords: in:4: "shoe colour" is a list`)
  })
}

test "a comment whose # touches its first word is refused" with scenarios {
  text = """
    campaign Shop
    group Shoes
      any-order shoes
      exclude any-order free #junk traffic
    search free shoes
    """
  with_files(text, () => {
    expect refusal()
      == `keywords: in:4: "#junk" can't be in a keyword: put a space after the # to start a `
        + "comment, or leave the # out\n"
  })
}

test "a list's entry that would be taken for a comment is refused" with scenarios {
  text = """
    campaign Shop
    list boast = best,
      #1 rated,
      top
    group Shoes
      exact \{boast} shoes
    """
  with_files(text, () => {
    expect refusal()
      == "keywords: in:3: this could be an entry or a comment: put it after another entry on the "
        + "same line, or put a space after the # to start a comment\n"
  })
}

test "lists' names and # are read as words, names and comments wherever that's clear"
    with scenarios {
  text = """
    campaign Shop
    list rivals = nike, adidas
    list junk = free, jobs
    list unwanted = \{rivals}, \{junk}
    list shoes = \{shoes|trainers}
    #1 is a comment here
    list boast = best, #1 rated,
      #cheapest,
      top
    group Shoes #main
      any-order \{shoes} # the broad one
      #exact sandals
      exclude any-order \{unwanted}
    group Books
      priority 1
      exact \{boast} c# books
      exact \{junk shop|rivals guide} books
    search free shoes
    search #1 rated c# books
    search #new trainers
    """
  with_files(text, () => {
    expect run_command("in") == CommandResult {
      exit_code: 0,
      stdout: """
        Group        Priority  Keywords  Exclusions  Rows  Limit  Dropped  Added
        Shoes #main         0         2           4     6      -        0      0
        Books               1         5           0     5      -        0      0

        Sample searches
          "free shoes" -> no ad
            Shoes #main: matches any-order "shoes", blocked by its own any-order "free"
          "#1 rated c# books" -> Books
            Books: matches exact "#1 rated c# books"
          "#new trainers" -> Shoes #main
            Shoes #main: matches any-order "trainers"

        """,
    }
  })
}

test "a stray comma after a list doesn't swallow the group's next line" with scenarios {
  (text, line) = each(
    (
      """
        campaign Shop
        group Sale
          any-order cheap shoes
        list colour = red, blue,
          off  # until spring, or later
          exact \{colour} shoes
        """,
      5,
    ),
    (
      """
        campaign Shop
        group Shoes
        list colour = red,
          blue,

          exclude any-order free
          any-order \{colour} shoes
        search free red shoes
        """,
      6,
    ),
  )
  with_files(text, () => {
    expect refusal()
      == "keywords: in:{line}: this could be an entry or a group's line: remove the comma above, "
        + "or put the entry after another on the same line\n"
  })
}

test "an entry may look like a group's line wherever it can't be one" with scenarios {
  text = """
    campaign Shop
    list style = exact fit,
      red, off white,
      off-road,
      Priority mail
    group Shoes
      exact \{style} shoes
    """
  with_files(text, () => {
    expect run_command("in -o out") == CommandResult {
      exit_code: 0,
      stdout: """
        Group  Priority  Keywords  Exclusions  Rows  Limit  Dropped  Added
        Shoes         0         5           0     5      -        0      0

        """,
    }

    expect sheet_rows() == [
      "Shop,Shoes,red shoes,Exact",
      "Shop,Shoes,off-road shoes,Exact",
      "Shop,Shoes,exact fit shoes,Exact",
      "Shop,Shoes,off white shoes,Exact",
      "Shop,Shoes,priority mail shoes,Exact",
    ]
  })
}

test "a pattern that takes the file over 5,000,000 combinations is refused" with scenarios {
  (lines, line) = each(
    ("  exact \{a|b|c|d?} {million}", 4),
    ("  limit 20000\n  exact part \{digit} \{digit} {million}", 5),
  )
  with_files("{digits}group Parts\n{lines}\n", () => {
    expect refusal()
      == "keywords: in:{line}: this line takes the file over its limit of 5,000,000 combinations: "
        + "use fewer or shorter lists, or split the campaign into several files\n"
  })
}

test "a group is refused if the exclusions at the top take the file over the limit" with scenarios {
  groups = ["One", "Two", "Three", "Four", "Five", "Six"].map(
    name => "group {name}\n  exact {name.lower_ascii()} parts\n"
  )
  with_files("{digits}exclude exact {million}\n{groups.join("")}", () => {
    expect refusal()
      == "keywords: in:12: the exclusions at the top count again for this group, and take the file "
        + "over its limit of 5,000,000 combinations: exclude less there, or use fewer groups\n"
  })
}

test "a file is refused at its first slip, and otherwise means just what was written" (seed: u64) {
  var author = Author {
    rng: random.new(seed),
    has_shorthand: true,
    has_off_groups: each(false, true),
    is_careless: true,
  }

  top = author.write_top()
  written = List.filled_by(1 + author.rng.below(3), number => {
    if author.rng.below(3) == 0 { author.write_list() }
    author.write_group("G{number}", top)
  })

  total = author.combinations.size
  limit = each(total, total - 1, author.rng.below(total))
  if author.combinations.get(limit) is some(line) {
    author.slips.push(Slip { line, hint: "limit of {limit.with_commas()} combinations" })
  }

  source = campaign.parse(author.text, limit) catch e {
    expect e.line == author.slips.map(slip => slip.line).min()
    expect author.slips.any(slip => slip.line == e.line and e.message.contains(slip.hint))
    return
  }

  expect author.slips == []
  expect source.groups.map(group => group.is_off) == written.map(ad => ad.is_off())
  idle = written.filter(ad => ad.is_off()).map(ad => ad.switched_on())
  expect (source.groups + source.off_groups).map(group => {
    (group.keywords + group.exclusions).map(keyword => source.vocabulary.describe(keyword))
  }) == (written + idle).map(ad => (ad.keywords + ad.exclusions).map(term => term.shown()))
}

test "no line of a group is taken for an entry after a stray comma" (seed: u64) {
  var author = any_author(seed)
  top = author.write_top()
  first_line = author.line()
  for number in 0..2 { _ = author.write_group("G{number}", top) }
  lines = author.text.lines()
  for at in first_line..lines.size {
    if lines[at].starts_with("group ") { continue }
    gap = ["", "\n", " # a note\n"][author.rng.below(3)]
    above = "{lines[..at].join("\n")}\nlist stray = a,{["", "\n b,"][author.rng.below(2)]}\n{gap}"
    line = lines[at].replace(" ", [" ", "\t", "\u{a0}"][author.rng.below(3)])
    expect refused_line("{above}{line}\n{lines[at + 1..].join("\n")}") == above.count("\n") + 1
  }
}
