const sample = """
  # A comment.
  campaign Spring  Sale
  limit 10
  exclude any-order free
  list colour = red, # There are more below.
    navy blue
  list shade = \{colour}, dark \{colour}

  group Shades
    priority 2
    limit 7
    phrase \{shade} shoes
    exclude exact c# #1
  group Rest
    any-order shoes
  search Red shoes?
  """

test "a campaign's groups get their own settings, and those at the top of the file" {
  campaign = parse(each(sample, "\u{feff}" + sample.replace("\n", "\r\n")))
  expect campaign.name == "Spring Sale"
  expect campaign.groups.map(group => (group.name, group.priority, group.limit else 0))
    == [("Shades", 2, 7), ("Rest", 0, 10)]

  words = campaign.vocabulary
  expect campaign.groups[0].keywords.map(keyword => words.spell(keyword.words))
    == ["red shoes", "navy blue shoes", "dark red shoes", "dark navy blue shoes"]
  expect campaign.groups[0].exclusions.map(keyword => words.describe(keyword))
    == [`any-order "free"`, `exact "c# #1"`]
  expect campaign.groups[1].exclusions.size == 1
  expect campaign.samples.map(search => words.spell(search)) == ["red shoes"]
}

fn mistake(text: Str) -> Text {
  _ = parse(text) catch e { return "{e.line else 0}: {e.message}" }
  "none"
}

test "a mistake on a line is refused, with the line's number" {
  expect mistake("broad shoes") == `1: a line can't start with "broad"`
  expect mistake("campaign A\ncampaign B") == "2: the campaign's name is already set"
  expect mistake("group") == "1: expected a name"
  expect mistake("group A\ngroup a") == `2: there's already a group called "a"`
  expect mistake("group A\n priority 1\n priority 1") == "3: the priority is already set"
  expect mistake(each("priority high", "priority 99999999999999999999"))
    == "1: a priority is a whole number"
  expect mistake(each("limit -1", "limit", "limit 2.5")) == "1: a limit is a whole number of rows"
  expect mistake("exclude free") == "1: expected exact, phrase or any-order, and then a pattern"
  expect mistake(each("group A\n exact", "\nsearch ?")) == "2: expected at least one word"
  expect mistake("group A\u{1b}") == "1: the line has an invisible character, U+001B"
  expect mistake("list a = red\u{200b}") == "1: the line has an invisible character, U+200B"
}

test "a mistake in a list is refused" {
  expect mistake("list a") == "1: expected a list such as: list colour = red, navy blue"
  expect mistake("list a? = b") == "1: a list's name can't contain punctuation"
  expect mistake("list a = b\nlist A = c") == `2: there's already a list called "A"`
  expect mistake("list a = b,, c") == "1: expected at least one word"
  expect mistake(`list a = b, {a}`) == `1: no list called "a" is defined above this line`
  expect mistake("list a = b,\n  \{a} c") == `2: no list called "a" is defined above this line`
  expect mistake("list a = b,\ngroup A") == "2: the list above ends with a comma"
  expect mistake("list a = b,") == `0: the list "a" ends with a comma`
}

test "a line whose indentation leaves its group in doubt is refused" {
  expect mistake(each("\n exact a", "group A\nexact a"))
    == "2: this line has to be indented below a group"
  expect mistake("group A\n exact a\nexclude exact b")
    == "3: indent this line for one group, or put it above the first for all"
  expect mistake("group A\n list a = b") == "2: a list is for every group, so it can't be indented"
}

test "a campaign needs a name, a group, and keywords in each group" {
  expect mistake("") == "0: expected a line such as: campaign Shoes"
  expect mistake("campaign A") == "0: the campaign has no groups"
  expect mistake("campaign A\ngroup B\ngroup C\n exact c") == "2: the group has no keywords"
}

test "a damaged file is read or refused, and never crashes" (position: u16, new_byte: u8?) {
  var input = copy sample.bytes
  index = Int(position) % input.size
  if new_byte is some(byte) { input[index] = byte } else { input.truncate(index) }
  _ = mistake(input.utf8_lossy())
}

test "a line break that isn't LF or CR LF can't hide a line or indent it" {
  expect mistake("group A\n # Not these.\r exclude any-order free")
    == "2: the line has an invisible character, U+000D"
  expect mistake("group A\n exact a # Not these.\u{2028} exclude any-order free")
    == "2: the line has an invisible character, U+2028"
  expect mistake("group A\n exact a\n\rexclude any-order free")
    == "3: the line has an invisible character, U+000D"
}

test "a joiner that was pasted with a word is refused" {
  expect mistake("exclude any-order free\u{200d}")
    == "1: the line has an invisible character, U+200D"
}

// The format characters that have a shape of their own, or that lay out hieroglyphs.
fn is_drawn_format(c: Char) -> Bool {
  c is '\u{600}'..='\u{605}' | '\u{6dd}' | '\u{70f}' | '\u{890}' | '\u{891}' | '\u{8e2}'
    or c is '\u{110bd}' | '\u{110cd}' | '\u{13430}'..='\u{1343f}'
}

// Unicode counts these as symbols, although they show nothing.
const blank_symbols = "\u{2800}\u{fffc}"

test "no invisible character is accepted anywhere in a line of English" {
  for code in 0..0x110000 {
    c = Char.of(u32(code)) else continue
    is_hidden = unicode.is_default_ignorable(c)
      or unicode.category(c).label is "Cc" | "Zl" | "Zp"
      or (unicode.category(c).label == "Cf" and not is_drawn_format(c))
      or blank_symbols.chars.has(c)
    if not is_hidden or c is '\t' | '\n' { continue }
    line = "  exact 2 men's # note"
    for at in 0..line.size {
      expect mistake("group A\n{line[..at]}{c}{line[at..]}")
        == "2: the line has an invisible character, U+{code.hex(4).upper_ascii()}"
    }
  }
}

test "a joiner is only accepted where it's part of the spelling" {
  persian = "\u{6a9}\u{641}\u{634}\u{200c}\u{647}\u{627}"
  emoji = "\u{1f3c3}\u{200d}\u{2640}\u{fe0f}"
  expect mistake("campaign A\ngroup B\n exact {persian} {emoji}") == "none"
  expect mistake("search {each("caf\u{e9}", "\u{3b1}", "\u{44f}", "a\u{a0}")}\u{200c}")
    == "1: the line has an invisible character, U+200C"
  expect mistake("search {persian}\u{200b}") == "1: the line has an invisible character, U+200B"
}

test "a list is found however the words of its name are spaced" {
  defined = each(" ", "  ", "\t", "\u{a0}")
  used = each(" ", "  ", "\t", "\u{a0}")
  expect mistake("campaign A\nlist shoe{defined}kind = a\ngroup B\n exact \{shoe{used}kind}")
    == "none"
}

test "a choice can't be a list's name in the other case, in any alphabet" {
  for code in 0..0x110000 {
    capital = Char.of(u32(code)) else continue
    small = unicode.lower_char(capital)
    if small == capital { continue }
    for (name, choice) in [(capital, small), (small, capital)] {
      expect mistake("list {name} = red\nexclude exact \{{choice}|blue}")
        .starts_with("2: \"{name}\"")
    }
  }
}

// What may come right after a #: each visible ASCII character, a letter, and digits of other kinds.
fn after_hash() -> Char {
  each(List.filled_by(94, at => Char(u8('!' + at))) + "\u{e9}\u{661}\u{b2}\u{ff11}".char_list())
}

// The words of the first group's keywords and exclusions, or else the line that's refused.
fn words_read(lines: Str) -> Text {
  source = parse("campaign A\n{lines}") catch e { return "refused at {e.line else 0}" }
  group = source.groups[0]
  (group.keywords + group.exclusions)
    .map(keyword => source.vocabulary.spell(keyword.words))
    .join(", ")
}

test "anywhere in a pattern, a word only begins with # if a digit from 0 to 9 is next" {
  (lines, line, words) = each(
    ("group B\n exact % b", 3, "% b"),
    ("group B\n exact a\u{a0}%", 3, "a %"),
    ("group B\n exact a\n exclude phrase b\t%", 4, "a, b %"),
    ("exclude exact %\ngroup B\n exact a", 2, "a, %"),
    ("group B\n exact \{%|a} \{b|%}", 3, "% b, % %, a b, a %"),
    ("group B\n exact \{a|b %?} %", 3, "%, a %, b % %"),
    ("list c =%,%\ngroup B\n exact \{c}", 2, "%, %"),
    ("list c = a,\n b, %\ngroup B\n exact \{c}", 3, "a, b, %"),
  )
  next = after_hash()
  word = "#{next}x"
  expect words_read(lines.replace("%", word))
    == if next is '0'..='9' { words.replace("%", word) } else { "refused at {line}" }
}

test "a # that's neither a comment nor part of a word is refused" {
  expect words_read(each("group B\n exact \{a|#}", "\nlist c = a, #, b", "\nlist c = a,#"))
    == "refused at 3"
}

test "a line that begins with # is a comment, unless it could be a list's next entry" {
  indent = each("", " ", "\t", "\u{a0}")
  next = after_hash()
  line = "{indent}#{next} b,\n"
  group = "group B\n exact \{c}\n"
  expect words_read("{line}list c = a\n{line}{group}{line}") == "a"
  expect words_read("list c = a,\n\n # note\n{line} d\n{group}")
    == if indent != "" and next is '0'..='9' { "refused at 5" } else { "a, d" }
}

test "a name or a sample search may begin with #" {
  source = parse("campaign #a\nlist #b = c\ngroup #d\n exact \{#b}\nsearch #e")
  expect (source.name, source.groups[0].name) == ("#a", "#d")
  expect source.samples.map(search => source.vocabulary.spell(search)) == ["#e"]
}

test "a file may have exactly 5,000,000 combinations, even if nearly all have no words" {
  // Each of 1,000 groups counts 4,999 for the exclusion, and one for its keyword.
  groups = List.filled_by(1000, number => "group {number}\n exact a\n").join("")
  text = "campaign A\nexclude exact \{b{"|".repeat(4997)}?}\n{groups}"
  expect mistake(text + "search c\nsearch d") == "none"
  expect mistake(text + each(" exact c", " exclude exact c", "list c = d"))
    .starts_with("2003: this line takes the file over its limit of 5,000,000 combinations")
}

test "off may be anywhere in a group, which then only keeps its settings" {
  var lines = List.filled_by(3, at => [" priority 2", " exact a", " exclude exact b"][at])
  lines.insert(each(0..=3), each(" off", "\toff  # until the spring", " off #"))
  source =
    parse("campaign A\nlimit 5\nexclude exact c\ngroup B\n{lines.join("\n")}\ngroup C\n exact d")
  expect source.groups[0] == Group { name: "B", is_off: true, priority: 2, limit: 5 }
  expect not source.groups[1].is_off
}

test "off is refused unless it's alone, indented below a group, and the first there" {
  expect mistake(each("\noff", "\n off", "group A\noff"))
    == "2: this line has to be indented below a group"
  expect mistake("group A\n off\n exact a\n off") == "4: the group is already off"
  expect mistake("group A\n off {each("now", "off", "exact a", "#spring", "#1", "a # b")}")
    == "2: only a comment can follow off, with a space after its #"
  expect mistake("group A\n off# note") == `2: a line can't start with "off#"`
}

test "off is still a word, a name and a list's entry" {
  expect words_read("group off\nlist c = a, off\n exact \{c} off") == "a off, off off"
}

test "a list's later line can't begin like a group's line, anywhere in the file" {
  word = each("off", "exclude", "exact", "phrase", "any-order", "priority", "limit")
  (above, below) = each(("\n", "group B\n"), ("group B\n", ""))
  file = "{above}list c = a,\n %\n{below} exact \{c}"
  for ending in ["", " b", "\tb, c", " # note"] {
    expect words_read(file.replace("%", word + ending)) == "refused at 4"
  }

  for entries in ["b, {word}", "{word}, b", "{word}s", "{word}-b", word.upper_ascii()] {
    expect words_read(file.replace("%", entries)) == "a, {entries.lower_ascii()}"
  }
}

test "a group that's off is checked like any other" {
  expect mistake("campaign A\ngroup B\n off") == "2: the group has no keywords"
  expect mistake("group A\n off\ngroup a") == `3: there's already a group called "a"`
  expect mistake("group A\n off\n limit lots") == "3: a limit is a whole number of rows"
}

test "a group that's off counts toward the limit on combinations" {
  text = "campaign A\nexclude exact a\ngroup B\n exact b\ngroup C\n off\n exact \{c|d}"
  expect parse(text, 5).groups.size == 2
  expect parse(text, 4) fails Mistake { line: some(7), .. }
}

test "names tell a curly apostrophe from a straight one" {
  lists = "list a's = b\nlist a’s = c\n"
  expect words_read("{lists}group D\n exact \{a’s} \{a's}") == "c b"
  expect words_read("list a’s = c\ngroup D\n exact \{a's}") == "refused at 4"
  source = parse("campaign A’\u{200d}s\ngroup B's\n exact c\ngroup B’s\n exact c")
  expect source.name == "A’\u{200d}s"
  expect source.groups.map(group => group.name) == ["B's", "B’s"]
}

test "a choice can't be a list's name with another apostrophe" {
  expect words_read("list a{each("'", "‘", "’")}s = b\nexclude exact \{a{each("'", "‘", "’")}s|c}")
    == "refused at 3"
}
