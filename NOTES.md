# Notes

## Rules that must always hold
A group that's off has no keywords or exclusions in these rules, and so accepts no search.

1. An added exclusion never blocks a search unless a higher-priority group accepts it. To block a search
   is to take one that the group would have got. So "running shoes" may be given the single blocking word
   "red", although no group accepts "red hats".
2. No search that a group accepts is left without an ad, and no group gets a search that it doesn't accept.
3. A keyword is dropped only when another in the same group covers all its searches.
4. No group exceeds its size limit without being reported. During an update, that means a group that one
   of its own Add rows leaves over its limit, with or without `--changes`.
5. If a search can still reach two groups, the report says that they overlap. Without `--verbose`, ties
   that no keyword's own words show may just be counted after the first 20.
6. A trace shows what the sheet really does with that search.
7. A choice between bars never quietly turns the name of a list above it into a word, and a group's line
   never quietly becomes a list's entry.
8. A file with too many combinations is refused at the line that takes it over.
9. `--since` never changes the new sheet, and applying the changes to the live sheet gives exactly the new
   sheet's rows.
10. Wherever the import of the changes stops, every search that gets an ad from both sheets still gets
    one.
11. No output overwrites an input or the other output, even a stream such as `/dev/stdout`, and a run
    that's refused writes nothing.
12. No row of a group that's off is in the sheet, or is added by the changes.
13. Whether an apostrophe is curly or straight never changes which groups a search reaches.

## Other rules that a user would notice
These are the ones that SPEC.md and README.md don't give.

### Words and names
- Matching is for no named platform. Spellings are one word if they're the same in lower case, with İ as
  the capital of i. So ı and I, and the two sigmas, stay as they are. The owner decided this.
- A repeated word in an any-order keyword is only needed once in the search.
- A keyword can't contain `, ; ? ! " “ ” | ( ) [ ] { } *`, and none of its words can start with
  `- + = @`. In a sample search, that punctuation separates words, apart from `*`. A Greek question
  mark counts as `;`.
- Invisible characters are refused in `--search`, in a live keyword and anywhere in the campaign file, even
  in a comment. They're the control characters other than a tab, those that Unicode calls ignorable,
  U+2800, and U+FFF9 to U+FFFC. So a line break in a live keyword is refused too.
- A joiner or a variation selector is allowed, as Persian and emoji need, unless it follows a space, an
  ASCII character, or a Latin, Greek or Cyrillic letter. In a word, it can't follow a curly apostrophe
  either, since that's read as a straight one.
- Names are compared in the same way in the campaign file and the live sheet. That ignores case, spaces at
  the ends, and how many there are between words. So `AdGroup` isn't `Ad Group`, and `İzmir` and `izmir`
  are two names.

### The campaign file
- Only the first mistake in a file is reported.
- No two groups or two lists can have the same name. A group needs at least one keyword.
- A choice is refused if it's a complete list's name, ignoring case, spacing and whether an apostrophe is
  curly. That name is still a word outside braces, in a longer choice and in the list's own entries.
- Braces stand for whole words, so `{colour}s` is refused. A combination with no words is skipped.
- A list gives a pattern one choice for each of its phrases, repeats included. So `list verb = {buy|}`
  counts two combinations where it's written, and `{verb}` then has one choice.
- A comma is part of the first word of a list's later line, so `off, on` is two entries. An indented
  `list` or `campaign` line isn't a group's, so there it's an entry too.
- A `#` that touches a word, a brace, a bar or a comma doesn't stand alone, so `off #until spring` and
  `{a|#}` are refused. A name or a sample search may have any word that begins with `#`. While a list waits
  for its next entry, a line such as `#1 rated` is still a comment if it isn't indented.

### The sheet
- Groups keep the file's order. A group's keywords come first, then its own exclusions, then the added
  ones, each with the broadest first. Words are in lower case, and rows end in CR LF.
- The sheet is a file for an importer. Names such as `=1+1` go in as written, an oversized group is
  written whole, and with `--out /dev/stdout` the report follows the sheet in the same stream. The owner
  decided this.
- The sheet is saved before the changes, so a run that ends with 3 may have saved just the sheet.
- Of two keywords that match the very same searches, one stays. Redundant exclusions are dropped too,
  without a mention, but one that was written by hand never gives way to an added one.
- An added any-order exclusion loses each word that it doesn't need. Phrases are never shortened.
- If a higher group's keyword can't safely be excluded as a whole, its own words are still excluded as
  an exact search. So are those of a keyword that was dropped.

### The report
- It only says that an added exclusion blocks a search if none of the group's own does.
- A keyword that no search can reach stays in the sheet. Without `--verbose`, the report shows 20 of them
  for each group, and counts the rest.
- Groups that are too large, in the end or during the update, are listed together in the campaign's order.
- A control character in the name of a live group is replaced, unless it's a tab.

### The live sheet
- A line whose cells are all blank is a blank line. Any other row needs as many cells as the header, even
  if it's another campaign's.
- A file with no header lacks its columns. In a header, an Action column is reported before a missing or
  repeated one.
- A group is new if the live sheet has no row of it, not even an exclusion. So a renamed group is a new one
  and a gone one.
