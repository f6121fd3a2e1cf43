// Reads a campaign file, whose format is in README.md.
import unicode
import ./budget { Budget, Limit, max_combinations }
import ./group { Group }
import ./keyword { Keyword, Match, Word }
import ./pattern { Lists, PatternError, Phrase }
import ./reading { TextError, WordError, name_key }
import ./vocabulary { Vocabulary }

pub data Campaign {
  name: Text,
  groups: List<Group>,
  off_groups: List<Group>,  // those that are off, as they would be if they were on
  samples: List<List<Word>>,
  vocabulary: Vocabulary,
}

// There's no line if something is missing from the whole file.
pub data Mistake { line: Int?, message: Text }

// What's wrong with the line that's being read.
type BadLine { message: Text }

// The settings that a group may have, or that the top of the file may give to every group.
type Settings { priority: Int? = none, limit: Size? = none, exclusions: List<Keyword> = [] }

type Draft {
  name: Text,
  line: Int,
  is_off: Bool = false,
  settings: Settings = Settings {},
  keywords: List<Keyword> = [],
}

// A list whose latest line ended with a comma. No pattern can use it until it's complete.
type OpenList { name: Text, phrases: List<Phrase> = [] }

type Reader {
  name: Text? = none,
  defaults: Settings = Settings {},
  drafts: Map<Text, Draft> = Map(),  // by `name_key` of the group's name
  lists: Lists,
  open_list: OpenList? = none,
  samples: List<List<Word>> = [],
  vocabulary: Vocabulary,
  budget: Budget,
  shared_combinations: Size = 0,  // those of the exclusions above the first group
}

// The budget has been charged for every keyword and exclusion that the groups will have.
spec fn Reader.is_counted(self) -> Bool {
  own = @drafts.values().sum(draft => draft.keywords.size + draft.settings.exclusions.size)
  own + max(@drafts.size, 1) * @defaults.exclusions.size <= @budget.spent
    and @defaults.exclusions.size <= @shared_combinations
}

spec fn row_count(groups: [Group]) -> Int {
  groups.sum(group => group.keywords.size + group.exclusions.size)
}

pub fn parse(text: Str, limit: Limit = max_combinations) -> Campaign {
  // Neither patterns nor the copies of shared exclusions can multiply a file past the limit.
  claim if succeeds {
    row_count(result.groups) + row_count(result.off_groups) <= 5_000_000
  }

  var reader = Reader { lists: Lists(), vocabulary: Vocabulary(), budget: Budget(limit) }
  for index, line in text.trim_prefix("\u{feff}").lines() {
    invariant reader.is_counted()  // With the budget's limit, this gives the claim above.

    reader.read_line(line, index + 1) catch e {
      message = match e {
        BadLine(bad) => bad.message
        PatternError(error) => error.message()
        TextError(error) => error.message("the line")
        WordError(error) => error.message()
      }

      fail Mistake { line: index + 1, message }
    }
  }

  reader.finish()
}

fn Reader.read_line(edit self, line: Str, number: Int) {
  claim if succeeds and (old self).is_counted() { @is_counted() }

  reading.check_line(line)
  (indent, unindented) = unicode.split_prefix_where(line, c => c.is_space())
  is_indented = not indent.is_empty()
  if @open_list is not none and is_indented and reading.starts_with_rank(unindented) {
    fail BadLine {
      message: "this could be an entry or a comment: put it after another entry on the same line, "
        + "or put a space after the # to start a comment",
    }
  }

  content = unicode.trim(without_comment(line))
  if content.is_empty() { return }
  (directive, rest) = first_word(content)
  if @open_list.take() is some(list) {
    if not is_indented { fail BadLine { message: "the list above ends with a comma" } }
    if starts_group_line(directive) {
      fail BadLine {
        message: "this could be an entry or a group's line: remove the comma above, or put the "
          + "entry after another on the same line",
      }
    }

    return @add_entries(list, content)
  }

  if is_indented and directive == "list" {
    fail BadLine { message: "a list is for every group, so it can't be indented" }
  }

  match directive {
    "campaign" => set_once(edit @name, required_name(rest), "the campaign's name")
    "list" => @start_list(rest)
    "group" => @start_group(required_name(rest), number)
    "search" => @samples.push(reading.search_words(rest, edit @vocabulary))
    // This comes before a group's lines, so that there can't be one that a list would swallow.
    _ if not starts_group_line(directive) => fail BadLine {
      message: "a line can't start with \"{directive}\"",
    }
    "priority" => {
      priority = rest.to_int() else fail BadLine { message: "a priority is a whole number" }
      set_once(edit @settings(is_indented).priority, priority, "the priority")
    }
    "limit" => set_once(edit @settings(is_indented).limit, read_limit(rest), "the limit")
    "off" => @switch_off(rest, is_indented)
    "exclude" => @add_exclusions(rest, is_indented)
    else => {
      keywords = @read_keywords(content)
      @current_group(is_indented).keywords.append(keywords)
    }
  }
}

fn starts_group_line(word: Str) -> Bool {
  word is "priority" | "limit" | "off" | "exclude" or match_labeled(word) is not none
}

// A # only starts a comment at the start of a line or by itself, so that c# and #1 are words.
fn without_comment(line: Str) -> Str {
  if unicode.trim(line).starts_with("#") { return "" }
  var previous = ' '
  for (at, c) in unicode.char_indices(line) {
    if c == '#' and previous.is_space() and first_word(line[at..]).0 == "#" { return line[..at] }
    previous = c
  }

  line
}

fn first_word(text: Str) -> (Str, Str) {
  (word, rest) = unicode.split_prefix_where(text, c => not c.is_space())
  (word, unicode.trim(rest))
}

fn required_name(name: Str) -> Text {
  if name.is_empty() { fail BadLine { message: "expected a name" } }
  unicode.words(name).join(" ")
}

fn read_limit(text: Str) -> Size {
  if text.to_int() is some(number) and Size.of(number) is some(limit) { return limit }
  fail BadLine { message: "a limit is a whole number of rows" }
}

fn set_once<T>(edit setting: T?, take value: T, what: Str) {
  if setting is not none { fail BadLine { message: "{what} is already set" } }
  setting = value
}

fn match_labeled(label: Str) -> Match? { Match.all.first_where(kind => kind.label == label) }

fn Reader.read_keywords(edit self, text: Str) -> List<Keyword> {
  (label, written) = first_word(text)
  kind = match_labeled(label)
    else fail BadLine { message: "expected exact, phrase or any-order, and then a pattern" }
  @expand([written]).map(words => Keyword { kind, words })
}

fn Reader.expand(edit self, patterns: [Str]) -> List<Phrase> {
  pattern.expand(patterns, @lists, edit @vocabulary, edit @budget)
}

fn Reader.add_exclusions(edit self, text: Str, is_indented: Bool) {
  spent_before = @budget.spent
  exclusions = @read_keywords(text)
  if @drafts.is_empty() { @shared_combinations += @budget.spent - spent_before }
  @settings(is_indented).exclusions.append(exclusions)
}

fn Reader.start_list(edit self, text: Str) {
  (written, some(entries)) = text.cut('=')
    else fail BadLine { message: "expected a list such as: list colour = red, navy blue" }
  name = required_name(unicode.trim(written))
  if name.chars.any(c => reading.is_punctuation(c)) {
    fail BadLine { message: "a list's name can't contain punctuation" }
  }

  if @lists.has(name) {
    fail BadLine { message: "there's already a list called \"{name}\"" }
  }

  @add_entries(OpenList { name }, entries)
}

fn Reader.add_entries(edit self, take list: OpenList, entries: Str) {
  list.phrases.append(@expand(entries.trim_suffix(",").split(',').list()))
  if entries.ends_with(",") { @open_list = list } else { @lists.add(list.name, list.phrases) }
}

fn Reader.start_group(edit self, name: Str, line: Int) {
  key = name_key(name)
  if @drafts.has(key) {
    fail BadLine { message: "there's already a group called \"{name}\"" }
  }

  // Each group gets a copy of the shared exclusions. The first copy was counted as they were read.
  if not @drafts.is_empty() and not @budget.spend(@shared_combinations) {
    fail BadLine {
      message: "the exclusions at the top count again for this group, and take the file over its "
        + "limit of {@budget.limit.with_commas()} combinations: exclude less there, or use fewer "
        + "groups",
    }
  }

  @drafts[key] = Draft { name, line }
}

fn Reader.switch_off(edit self, rest: Str, is_indented: Bool) {
  edit draft = @current_group(is_indented)
  if not rest.is_empty() {
    fail BadLine { message: "only a comment can follow off, with a space after its #" }
  }

  if draft.is_off { fail BadLine { message: "the group is already off" } }
  draft.is_off = true
}

// Indentation has to agree with position, so that a line that was meant for every group is never
// quietly given to the last one.
fn Reader.current_group(self, is_indented: Bool) -> edit Draft fails BadLine {
  if @drafts.is_empty() or not is_indented {
    fail BadLine { message: "this line has to be indented below a group" }
  }

  @drafts.value_at(@drafts.size - 1)
}

fn Reader.settings(self, is_indented: Bool) -> edit Settings fails BadLine {
  if @drafts.is_empty() { return @defaults }
  if not is_indented {
    fail BadLine { message: "indent this line for one group, or put it above the first for all" }
  }

  @current_group(is_indented).settings
}

fn Reader.finish(take self) -> Campaign {
  claim if succeeds and (old self).is_counted() {
    row_count(result.groups) + row_count(result.off_groups) <= (old self).budget.spent
  }

  if @open_list is some(list) {
    key = name_key(list.name)
    fail Mistake { line: none, message: "the list \"{key}\" ends with a comma" }
  }

  name = @name else fail Mistake { line: none, message: "expected a line such as: campaign Shoes" }
  if @drafts.is_empty() {
    fail Mistake { line: none, message: "the campaign has no groups" }
  }

  var groups = List<Group>(), off_groups = List<Group>()
  for done in 0..@drafts.size {
    invariant row_count(groups) + row_count(off_groups)
      == @drafts.values()[..done].sum(one => one.keywords.size + one.settings.exclusions.size)
        + done * @defaults.exclusions.size

    draft = @drafts.value_at(done)
    group = draft.to_group(@defaults)
    if draft.is_off {
      groups.push(group.switched_off())
      off_groups.push(group)
    } else {
      groups.push(group)
    }
  }

  Campaign { name, groups, off_groups, samples: @samples, vocabulary: @vocabulary }
}

fn Draft.to_group(self, defaults: Settings) -> Group {
  if @keywords.is_empty() {
    fail Mistake { line: @line, message: "the group has no keywords" }
  }

  Group {
    name: @name,
    priority: @settings.priority else defaults.priority else 0,
    limit: @settings.limit else defaults.limit,
    keywords: @keywords,
    exclusions: defaults.exclusions + @settings.exclusions,
  }
}
