# Notes

## Open questions about the spec
- Does your platform also take a curly apostrophe for a straight one? The program assumes so. A live
  `women’s` isn't replaced by `women's`. If a group has both, they count as one repeated row, so when it
  goes, only the first gets a Remove row.

## Rules that must always hold
1. An added exclusion never blocks a search unless a higher-priority group accepts it.
2. No search that one of my groups accepts is left without an ad, and no group gets a search that I
   didn't ask for.
3. A keyword is dropped only when another in the same group covers all its searches.
4. No group exceeds its size limit without being reported.
5. If a search can still reach two groups, I'm told that those groups overlap.
6. A trace shows what the sheet really does with that search.
7. A choice between bars never quietly turns the name of a list above it into a word.
8. A file with too many combinations is refused at the line that takes it over.
9. Refusing more files never changes the sheet or the report of one that's still accepted.
10. Applying the changes to the live sheet gives exactly the new sheet's rows.
11. Wherever the import of the changes stops, every search that gets an ad from both sheets still gets
    one.
12. `--since` never changes the new sheet.
13. No output overwrites an input or the other output, and a run that's refused writes nothing.
14. No row of a group that's off is in the sheet, or is added by the changes.
15. Apart from curly apostrophes, every run that's still accepted gives the same sheet, changes and
    report as it did before.
16. A line that I wrote for a group never quietly becomes a list's entry.
17. Whether an apostrophe is curly or straight never changes which groups a search reaches.

In these rules, a group that's off has no keywords or exclusions, and so accepts no search.

## Other rules that a user would notice
The owner has decided these:
- To block a search is to take one that the group would have got. So "running shoes" may be given the
  single blocking word "red", although no group accepts "red hats".
- A group's limit counts its keywords and exclusions, and an oversized group is written whole.
- Matching is literal, for no named platform. Spellings are one word if they're the same in lower case,
  with İ as the capital of i, and ‘ and ’ as '. So ß and SS, ı and I, and the two sigmas stay as they are.
- Without `--verbose`, ties that no keyword's own words show may be counted after the first 20. That
  meets rule 5.
- A list's entry is never empty. With `list verb = {buy|}`, it takes `{verb?}` to leave the word out.
- The sheet is a file for an importer. Names such as `=1+1` go in as written, and with
  `--out /dev/stdout` the report follows the sheet in the same stream.
- A run has no time limit, and the slow shapes in README.md can stay.
- The questions in the first two reviews need no change, apart from the stray comma and the apostrophe.
- A keyword's length needs no limit, although lists that each say the one before twice can use up the
  memory.
- A group that's over its limit during an update is reported only if one of its own Add rows leaves it
  so. That meets rule 4.
- A live sheet with a column headed Action is refused, so that a file of changes isn't taken for one.

The rest are the program's own:
- In the sheet, groups keep the file's order. A group's keywords come first, then its own exclusions,
  then the added ones, each with the broadest first. Words are in lower case, and rows end in CR LF.
- The sheet is replaced whole or not at all. It's saved before the changes, so a run that ends with 3
  may have saved just the sheet.
- `--out` and `--changes` can't name the same place, even a stream such as `/dev/stdout`.
- Of two keywords that match the very same searches, one stays. Redundant exclusions are dropped too,
  without a mention, but one that was written by hand never gives way to an added one.
- An added any-order exclusion loses each word that it doesn't need. Phrases are never shortened.
- If a higher group's keyword can't safely be excluded as a whole, its own words are still excluded as
  an exact search. So are those of a keyword that was dropped.
- The report only says that an added exclusion blocks a search if none of the group's own does.
- A keyword whose searches are all blocked stays in the sheet, and the report points it out.
- Without `--verbose`, the report shows 20 such keywords for each group, and counts the rest.
- A repeated word in an any-order keyword is only needed once in the search.
- A keyword can't contain `, ; ? ! " “ ” | ( ) [ ] { } *`, and none of its words can start with
  `- + = @`. In a sample search, that punctuation separates words, apart from `*`. A Greek question
  mark counts as `;`.
- Invisible characters are refused in `--search`, in a live keyword and anywhere in the file, even in a
  comment. They're the control characters, those that Unicode calls ignorable, U+2800, and U+FFF9 to
  U+FFFC. A joiner or a variation selector is allowed, as Persian and emoji need, unless it follows a
  space, an ASCII character, or a Latin, Greek or Cyrillic letter. In a word, it can't follow a curly
  apostrophe either, since that's read as a straight one.
- A name or a sample search may have any word that begins with `#`. A `#` that touches a brace, a bar or
  a comma doesn't stand alone, so in a pattern it's refused. While a list waits for its next entry, a
  line such as `#1 rated` is still a comment if it isn't indented.
- Names of groups and lists ignore case and spacing, and can't be used twice. A group needs at least
  one keyword.
- A choice is refused if it's a complete list's name, ignoring case, spacing and whether an apostrophe is
  curly. That name is still a word outside braces, in a longer choice, above the list and in the list's
  own entries.
- Braces stand for whole words, so `{colour}s` is refused. A combination with no words is skipped.
- A list gives a pattern one choice for each of its phrases, repeats included. So `list verb = {buy|}`
  counts two combinations where it's written, and `{verb}` then has one choice.
- No group gives way to one that's off, and its keywords aren't tried as searches on the others.
- `off #until spring` is refused, since that `#` doesn't stand alone.
- A comma is part of the first word of a list's later line, so `off, on` is two entries. An indented
  `group`, `search`, `list` or `campaign` line isn't a group's, so there it's an entry too.
- Only the first mistake in a file is reported. In the live sheet's header, an Action column comes before
  a missing or repeated one.
- In the live sheet, a line whose cells are all blank is a blank line. Any other row needs as many cells
  as the header, even if it's another campaign's. A file with no header lacks its columns.
- To ignore spacing is to ignore spaces at the ends, and how many there are between words. So `AdGroup`
  isn't `Ad Group`. A line break in a keyword is refused, as it would be in a campaign file.
- The live sheet's names are compared as the campaign file's are, where `İzmir` and `izmir` are two
  groups. A renamed group is a new one and a gone one.
- A group is new if the live sheet has no row of it, not even an exclusion.
- A Remove row has its four cells just as the live sheet has them. In the report, a control character in
  an old group's name is replaced, unless it's a tab.
- Groups that are too large during the update are listed among the oversized ones, in the campaign's
  order. They're reported with or without `--changes`.
