# keywords

Compiles a paid search campaign into an upload sheet. It expands patterns into keywords, drops the
redundant ones, and adds the exclusions that steer each search to the highest-priority group that
accepts it. It then traces sample searches through the sheet, and lists the overlaps that it couldn't
separate.

    stet release -o out/keywords
    out/keywords examples/shoes.campaign --out sheet.csv --search "cheap red shoes"

The report is printed, and the sheet is only written if you give `--out`. `--verbose` lists every
dropped keyword and added exclusion. For [examples/shoes.campaign](examples/shoes.campaign), the
report includes:

    Sample searches
      "red running shoes" -> Coloured sports shoes
        Coloured sports shoes: matches any-order "red running shoes"
        Sports shoes: matches any-order "running shoes", blocked by added any-order "red"
        All shoes: matches any-order "shoes", blocked by added any-order "running"

    Overlaps that couldn't be separated
      Sports shoes and Sale both get "running cheap shoes": both have priority 2

The exit code is 0 if all is well or there are only overlaps, 1 if a group is over its size limit,
2 for a mistake in the input, and 3 if the sheet, the changes or the report couldn't be written. A run
that ends with 2 writes nothing. That includes one where an output would overwrite an input or the
other output.

## The campaign file

    campaign Shoe shop

    # Above the first group, exclude applies to every group, and limit and priority are defaults.
    limit 100
    exclude any-order free

    list colour = red, black,
      navy blue
    list shade = {colour}, dark {colour}

    group Coloured shoes
      priority 2
      any-order {shade} shoes
      phrase {buy|order} {colour?} trainers
      exact sneakers

    group All shoes
      any-order shoes
      exclude phrase second hand

    search dark red shoes

| Line | Meaning |
|-|-|
| `exact PATTERN` | Matches just these words, in this order. |
| `phrase PATTERN` | Matches a search that has these words together and in order. |
| `any-order PATTERN` | Matches a search that has all these words anywhere. |
| `exclude KIND PATTERN` | The group turns away whatever this matches, by one of those three kinds. |
| `priority N` | The higher number wins. The default is 0. |
| `limit N` | The most rows, keywords and exclusions together, that the group may have. There's none by default. |
| `off` | Leaves the group's rows out of the sheet. See "Switching a group off". |
| `list NAME = A, B` | A list of patterns, for use further down. After a final comma, it goes on in an indented line. |
| `search WORDS` | A sample search to trace. It never changes the sheet. |

A group's lines are indented. In a pattern, `{colour}` is each entry of a list, `{buy|order}` is each
of those choices, and a `?` before the closing brace, or an empty choice, also lets the part be left
out. Choices are always plain words, so one that's just the name of a list above it is refused. For an
optional list write `{colour?}`, and to join two lists write `list unwanted = {rivals}, {junk}`.
A list's entry is never empty, so even with `list verb = {buy|}`, write `{verb?}` to leave it out.

Matching ignores case, and reads the curly apostrophes ‘ and ’ as ', which is how the sheet and the report
spell a word. Names of campaigns, groups and lists keep the apostrophe that you typed. Matching is
otherwise literal: "shoe" doesn't match "shoes". Other punctuation stays part of its word, so "shoes."
isn't "shoes", as "dr. martens" needs its full stop.

A list's later line is refused if its first word is `off`, `exclude`, `exact`, `phrase`, `any-order`,
`priority` or `limit`, in lower case, so that a stray comma can't swallow a group's line. Put an entry
such as `off white` after another on the same line. `off-road` and `Priority mail` can begin one.

A `#` starts a comment at the start of a line, or where it stands alone. In a pattern, `c#` and `#1` are
words, but a word that begins with `#` is refused unless a digit from 0 to 9 comes next. So a hashtag
can't be a keyword. An entry such as `#1 rated` is refused at the start of a list's later line, where it
looks like a comment, so put it after another entry on the same line.

A file may have 5,000,000 combinations in all. A pattern has the product of its parts' numbers of
choices, where a `?` adds one choice, and repeats and combinations with no words count. Every list
entry, keyword and exclusion is added up in the file's order, and the exclusions above the first group
count again at each `group` line after the first. The first line that takes the total over is refused
before it's expanded. This limit doesn't bound the added exclusions, the running time or a keyword's
length, so lists that each say the one before twice can use up the memory.

## Switching a group off

    group Sale
      off  # until the spring
      any-order cheap shoes

An indented `off`, anywhere in a group, leaves that group's rows out of the sheet, and the other groups
get the rows that they would without it. If every group is off, the sheet is just its header. `off` is
refused if it isn't indented below a group, comes twice in one, or is followed by anything but a comment.

- The group is still read and checked, and counts toward the limit on combinations.
- It's in the report's table as `Sale (off)`, with its priority, its limit and 0 for every count. It's
  never over its limit, and has no dropped keywords, added exclusions, overlaps or unreachable keywords.
- A trace says `Sale: would match, but is off` if the group has a keyword for the search, unless an
  exclusion that you wrote for it, or for all groups, turns the search away. These lines follow those of
  the other groups, in the campaign's order, and come before any `Before:` line.
- With `--since`, its live rows are removed in the same steps as a gone group's, and its line of changes
  is marked `(off)`. With no live rows, it has no line. Once it's back on, it's `(new)` as usual.

## Updating a live campaign

An upload only adds rows, so stale ones stay live. Keep the sheet that you last uploaded, and import
just the changes:

    out/keywords shop.campaign --since live.csv --changes changes.csv --out next.csv

`--since` compares the new sheet with the live one, and `--changes` saves the difference. `--out` still
saves the whole sheet, which is the one to give to `--since` once the import has finished.

The live sheet needs the sheet's four columns, in any order. Other columns, other campaigns' rows, blank
lines and a byte order mark are ignored. Rows are the same if they have the same group, type, and words
in the same order, ignoring case, spacing and whether a word's apostrophe is curly, and a repeat counts
once. Bad CSV, a missing or repeated column, an empty group name, an unknown type and a keyword that no
campaign file could give are refused with their line. So is a column headed Action, which is the mark of
a file of changes. A file that only has other campaigns' rows is refused with no line.

The changes are like the sheet, with a first column, Action, that holds Add or Remove. A row that's in
both sheets is left out, so it keeps its history. Import them from the top. Wherever that stops, every
search that gets an ad from both sheets still gets one, since the order is:

1. Add the exclusions of new groups.
2. Add keywords.
3. Remove exclusions from groups that stay.
4. Add exclusions to groups that stay.
5. Remove keywords.
6. Remove the exclusions of groups that are gone or off.

Within a step, Add rows have the new sheet's order and spelling, and Remove rows have the live one's.
With `--since`, the report also has:

    Changes since the last upload
      All shoes: keywords +1 -1, exclusions +1 -1
      Trail shoes (new): keywords +1 -0, exclusions +1 -0
      Red shoes (gone): keywords +0 -1, exclusions +0 -1

    Searches that lose their ad
      "sandals" went to All shoes

- **Only the words of each keyword in the live sheet are tried as searches,** so others may lose their
  ad without being listed. Without `--verbose`, 20 are shown and the rest are counted.
- If a sample search now reaches other groups than it did, its trace ends with a line such as
  `Before: Red shoes` or `Before: no ad`.
- Keywords are added before any are removed, so an Add row can leave a group over a limit that it ends
  within. That's reported like any oversized group, with exit code 1, as in
  `Boots reaches 5 rows during the update, and its limit is 4`. The changes are still saved whole.

## What to expect

- The sheet is a UTF-8 CSV file with the columns Campaign, Ad Group, Keyword and Criterion Type. The
  types are Exact, Phrase and Broad (for any-order), each with Negative in front for an exclusion.
- All the groups in a file compete, even unrelated ones, since someone may search for "red shoes and
  hats". Put groups that needn't be kept apart in separate files, and the sheets will be smaller.
- Two groups can still overlap if their priorities are equal, or if the higher one has an exclusion
  that the lower one lacks, so that giving way would lose a search that no higher group accepts. The
  report says which, with an example, in which `*` is any other word. To separate them, give them
  different priorities, or give the lower group the same exclusion.
- A million keywords in a few nested groups take 5 to 25 seconds, and about 1 GB of memory. The most
  that a file may have took 7 seconds and 3 GB in one group. Replacing as many live keywords
  with those took 16 seconds and 6 GB. Running out of memory ends the program with 102.
- An account of 150 groups, each with 20 keywords and three one-word exclusions, takes 2 to 15 seconds.
  A funnel whose phrase group excludes its 40,000 exact keywords by hand takes under one.
- Some campaigns are slower, since their time grows with the square of their size or faster. Each of
  these takes 5 to 20 seconds: 400 groups that share 2,000 exclusions, two groups of 10,000 keywords
  that have to be compared pair by pair, 150 tiers that each exclude the next one's word when the top
  one is off, and 300 tiers that each exclude the words of all those above.
- A run has no time limit, and these still take from most of a minute to many minutes:
  - An account like the one above with 300 groups, or with 150 whose exclusions are pairs of the words
    that its keywords use.
  - A group with tens of thousands of phrase or any-order exclusions whose searches a higher group takes.
    An example is that funnel with one more group above the catch-all, which has the keywords in any
    order and excludes the phrases by hand. Leave that line out, and the program adds those exclusions.
  - A group with 500,000 exact keywords and an any-order one, below a group whose 10,000 keywords narrow
    that one. It's quick if the exact keywords have a group of their own.
  - Thousands of small groups, such as 6,000 that share 50 exclusions.

## Known limits

- A comma always splits a list, so `1,000` is two entries, and nothing else does, not even `、`. A list
  with no final comma ends on that line. In a choice, the name of a list that's defined further down is a
  plain word.
- An indented `group` or `search` line is obeyed, or is an entry if it follows a list's final comma.
- A live row counts whatever a Status column says. One whose Campaign cell is blank, or has an invisible
  character, is taken for another campaign's.
- Names take ß for ss, and words don't.
- The platform is assumed to take ’ for '. If a live group has a row in both spellings, that's a repeated
  row, and only the first gets a Remove row.
- Some listed overlaps can be separated by hand, with an exclusion that's longer than the higher keyword.
- Ties that a keyword's own words show are never cut short, so many groups of one priority that share a
  keyword give a very long report.

## What's proved, and what's tested

A group *accepts* a search if one of the keywords that you wrote for it matches, and none of your
exclusions for it does. A search *reaches* a group if the group's rows in the sheet let it through, added
exclusions included. Matching means what the table above says, and a group that's off accepts nothing.

The proofs hold for every campaign and every search. Apart from the limit of 5,000,000, they start once
the files have been read and the patterns expanded, so they wouldn't catch a misread line.

**Proved**

- A file that's accepted gives at most 5,000,000 keywords and exclusions in all its groups, on or off,
  before any are dropped or added. Which line is refused, and that a file within the limit isn't, is only
  tested.
- An added exclusion never takes a search from a group unless a higher-priority group accepts it.
  Each candidate goes through a proved check as the program runs, and is left out if it fails.
- A search that a group accepts reaches a group of at least that priority. No search reaches a group
  that doesn't accept it.
- If a group excludes all that a higher one does, none of the higher one's searches reach it. A search
  only reaches both a higher and a lower group if excluding the higher one's keyword from the lower
  would lose some other search.
- A search for just the words of a keyword, even a dropped one, always goes to the highest groups that
  accept it.
- Each keyword is either kept or recorded as dropped, along with one that stays in the same group and
  matches all its searches. Each exclusion in the sheet that you didn't write is recorded as added.
  Printing these records and their counts is only tested.
- After its header, the sheet's text is one row for each keyword and exclusion of each group, with
  the right type, and nothing else. Those are the rows that count toward a limit. That the campaign's
  name and the words are spelled as in your file is only tested.
- Each group with more rows than its limit is in the report, with both numbers. Before the sheet is
  saved, it's also named in an error message, whose printing is only tested. A run that has no other
  error ends with 1 just when there's such a group, or one that's too large during the update.
- Applying the changes to the live rows gives exactly the new sheet's rows, and no change is of a row
  that's in both. Wherever the import stops, a search that gets an ad from both sheets still gets one.
  Until it ends, a search may also get an ad that neither sheet gives it. Writing the changes as CSV is
  only tested.
- If an Add row leaves a group over a limit that it ends within, the group is in the report with its
  highest such count, and is named in the error message. The count takes each change to add or remove
  one row. That no change is listed twice is only tested.
- A group that's off has no row in the sheet, not even an added exclusion. No change adds a row to it,
  and it's never over its limit. Telling which groups are off is only tested.
- If a search reaches two groups, the report names them together. Without `--verbose`, a pair of
  equal priority may be left out if no keyword's own words reach both, and then the report says that
  there are more. Each overlap that's listed has an example that reaches both groups, and a true
  reason. Printing those is only tested.
- The first line of a trace names just the groups that the search reaches. The lines below it are only
  tested.
- The sheet and the changes that are saved, and the report that's printed, are of the same compiled
  groups. Those come from the campaign file alone, with or without `--since`.
- Dropping keywords, adding exclusions and finding overlaps always end, and can't crash unless they run
  out of memory or stack. That says nothing of how long they take. That the rest of a run doesn't crash
  is only tested.

**Checked as the program runs**

- A keyword has at least one word, and none is the `*` that stands for any other word. The proofs
  rely on this. A pattern that would break it is refused as a mistake, which is only tested.

**Only tested**

- Reading the file and the command line, expanding patterns, applying the settings at the top of the
  file, and telling which spellings are the same word. That includes curly apostrophes, counting
  combinations, and refusing invisible characters, a group's line after a stray comma, a list's name as a
  choice and a misplaced `#`.
- Reading the live sheet, and telling which of its groups, types and words are the campaign's. That
  includes refusing an Action column.
- That switching groups off gives the same sheet as deleting them, and what the report says of them.
- That every redundant keyword is dropped, that exclusions are shortened, and the order of the rows,
  both in the sheet and within each step of the changes.
- The rest of the report: the summary, each group's changes, the searches that lose their ad, the
  keywords that no search can reach, how many ties are left out without `--verbose`, and that it has no
  other lines.
- Which lost search is given as the reason for an overlap.
- That some large or tangled campaigns finish in time. "What to expect" lists others that take minutes.
- That the brief report's memory doesn't grow with the ties that it leaves out.
- That `--out` and `--changes` save their files, whole or not at all, that neither overwrites an input
  or the other, and the exit codes for errors.

Generated campaigns, with and without lists, choices, optional parts, settings at the top and groups
that are off, are checked against a brute-force model. It reads back the sheet and every section of the
report, both verbose and brief. It also imports the changes to generated live sheets a row at a time, and
tries every short search after each. No sheet has been uploaded to a real advertising platform.
