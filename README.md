# keywords

`keywords` is a command for people who run paid search campaigns. A search for "red running shoes" should
reach your most specific ad, although your broader groups match it too. You write each group as patterns
with a priority, and the command turns them into a sheet to upload. It expands the patterns into keywords,
drops the redundant ones, and adds the exclusions that steer each search to the highest group that wants it.

## A first campaign

Build the command once, by running `stet release -o out/keywords` in this folder. Then save this as
`shop.campaign`:

```
campaign Shop
list colour = red, blue

group Coloured shoes
  priority 2
  any-order {colour} running shoes
  exact red running shoes

group Running shoes
  priority 1
  any-order running shoes

group All shoes
  any-order shoes
  exclude any-order free

search red running shoes
```

Run this:

```
out/keywords shop.campaign --out sheet.csv --search "free shoes"
```

It saves this sheet as `sheet.csv`:

```
Campaign,Ad Group,Keyword,Criterion Type
Shop,Coloured shoes,red running shoes,Broad
Shop,Coloured shoes,blue running shoes,Broad
Shop,Running shoes,running shoes,Broad
Shop,Running shoes,red,Negative Broad
Shop,Running shoes,blue,Negative Broad
Shop,All shoes,shoes,Broad
Shop,All shoes,free,Negative Broad
Shop,All shoes,running,Negative Broad
```

And it prints this report:

```
Group           Priority  Keywords  Exclusions  Rows  Limit  Dropped  Added
Coloured shoes         2         2           0     2      -        1      0
Running shoes          1         1           2     3      -        0      2
All shoes              0         1           2     3      -        0      1

Sample searches
  "red running shoes" -> Coloured shoes
    Coloured shoes: matches any-order "red running shoes"
    Running shoes: matches any-order "running shoes", blocked by added any-order "red"
    All shoes: matches any-order "shoes", blocked by added any-order "running"
  "free shoes" -> no ad
    All shoes: matches any-order "shoes", blocked by its own any-order "free"
```

The exact keyword was dropped, since an any-order one in its group covers it. The exclusions "red", "blue"
and "running" were added, so that the broader groups leave those searches to the more specific ones.
[examples/shoes.campaign](examples/shoes.campaign) is a larger campaign to try.

## Writing a campaign

A campaign file names its campaign, and then has lists, groups and sample searches. A group's lines are
indented below it.

| Line | Meaning |
|-|-|
| `campaign NAME` | This names the campaign in the sheet. |
| `group NAME` | This starts an ad group. |
| `exact PATTERN` | The group matches a search that's just these words, in this order. |
| `phrase PATTERN` | The group matches a search that has these words together and in order. |
| `any-order PATTERN` | The group matches a search that has all these words anywhere. |
| `exclude KIND PATTERN` | The group turns away whatever this matches, by one of those three kinds. |
| `priority N` | The group with the higher number wins a search. The default is 0. |
| `limit N` | The group is reported if it has more rows than this, counting keywords and exclusions. There's no limit by default. |
| `off` | The group's rows are left out of the sheet, and the other groups get the rows that they would without it. |
| `list NAME = A, B` | This is a list of patterns, for use further down. After a final comma, it goes on in an indented line. |
| `search WORDS` | The report traces this sample search. It never changes the sheet. |

Above the first group, `exclude` applies to every group, and `limit` and `priority` set the defaults. A `#`
starts a comment at the start of a line, or where it stands alone.

In a pattern, `{colour}` is each entry of a list, and `{buy|order}` is each of those choices. A `?` before
the closing brace, or an empty choice, also lets the part be left out, as in `{buy|order} {colour?} shoes`.
A list may use earlier ones, as in `list shade = {colour}, dark {colour}`.

Matching ignores case, and is otherwise literal, so "shoe" doesn't match "shoes".

All the groups in a file compete, even unrelated ones, since someone may search for "red shoes and hats".
Put groups that needn't be kept apart in separate files, and the sheets will be smaller.

## Reading the sheet and the report

The sheet is only saved if you give `--out`. It's a UTF-8 CSV file whose types are Exact, Phrase and Broad
(for any-order), each with Negative in front for an exclusion.

The report is always printed. `--search` traces one more search, and can be repeated. `--verbose` lists every
dropped keyword and added exclusion, and shows long lists whole. The report may also have these warnings:

- **Overlaps that couldn't be separated** are pairs of groups that one search can still reach, each with an
  example in which `*` is any other word. Either their priorities are equal, or the higher one has an
  exclusion that the lower one lacks, so that giving way would lose a search that no higher group accepts.
  To separate them, give them different priorities, or give the lower group the same exclusion.
- **Keywords that no search can reach** have all their searches blocked. That's often a sign that two
  priorities are the wrong way round.
- **Over the size limit** names each group that has more rows than its limit.

| Exit code | Meaning |
|-|-|
| 0 | No group is over its size limit, though there may be other warnings. |
| 1 | A group is over its size limit. |
| 2 | The input has a mistake, or an output would overwrite an input or the other output. Nothing is written. |
| 3 | The sheet, the changes or the report couldn't be written. |
| 102 | The program ran out of memory. |

## Updating a live campaign

An upload only adds rows, so stale ones stay live. Keep the sheet that you last uploaded, and import
just the changes:

    out/keywords shop.campaign --since live.csv --changes changes.csv --out next.csv

`--since` compares the new sheet with the live one, and `--changes` saves the difference. `--out` still
saves the whole sheet, which is the one to give to `--since` once the import has finished.

The changes are like the sheet, with a first column, Action, that holds Add or Remove. A row that's in
both sheets is left out, so it keeps its history. Import them from the top. Wherever that stops, every
search that gets an ad from both sheets still gets one.

With `--since`, the report also counts each group's changes, and lists searches that lose their ad.

- **Only the words of each keyword in the live sheet are tried as searches,** so others may lose their
  ad without being listed. Without `--verbose`, 20 are shown and the rest are counted.
- If a sample search now reaches other groups than it did, its trace ends with a line such as
  `Before: Red shoes` or `Before: no ad`.
- Keywords are added before any are removed, so an Add row can leave a group over a limit that it ends
  within. That's reported like any oversized group, with exit code 1, as in
  `Boots reaches 5 rows during the update, and its limit is 4`. The changes are still saved whole.

## How long it takes

Most campaigns take seconds. A million keywords in a few nested groups take up to half a minute and about
1 GB of memory, and updating the largest campaign that's allowed takes about 6 GB.

A run has no time limit, and these shapes can take minutes:

- More than a hundred groups have exclusions of their own, or there are thousands of groups. Split the file,
  so that only related groups share one.
- A group has tens of thousands of phrase or any-order exclusions whose searches a higher group takes. Leave
  them out, and the program adds those that are needed.
- A group mixes hundreds of thousands of exact keywords with a broad one, which a large group above it
  narrows. Give the exact keywords a group of their own.

## What's proved, and what's tested

A group *accepts* a search if one of the keywords that you wrote for it matches, and none of your
exclusions for it does. A search *reaches* a group if the group's rows in the sheet let it through, added
exclusions included. Matching means what "Writing a campaign" says, and a group that's off accepts nothing.

The proofs hold for every campaign and every search. Apart from the limit of 5,000,000, they start once
the files have been read and the patterns expanded, so they wouldn't catch a misread line.

**Proved**

- A file that's accepted gives at most 5,000,000 keywords and exclusions in all its groups, on or off,
  before any are dropped or added. Which line is refused, and that a file within the limit isn't, is only
  tested.
- An added exclusion never takes a search from a group unless a higher-priority group accepts it.
  Each candidate goes through a proved check as the program runs, and is left out if it fails.
- A search that a group accepts reaches a group of at least that priority. No search reaches a group
  that doesn't accept it.
- If a group excludes all that a higher one does, none of the higher one's searches reach it. A search
  only reaches both a higher and a lower group if excluding the higher one's keyword from the lower
  would lose some other search.
- A search for just the words of a keyword, even a dropped one, always goes to the highest groups that
  accept it.
- Each keyword is either kept or recorded as dropped, along with one that stays in the same group and
  matches all its searches. Each exclusion in the sheet that you didn't write is recorded as added.
  Printing these records and their counts is only tested.
- After its header, the sheet's text is one row for each keyword and exclusion of each group, with
  the right type, and nothing else. Those are the rows that count toward a limit. That the campaign's
  name and the words are spelled as in your file is only tested.
- Each group with more rows than its limit is in the report, with both numbers. Before the sheet is
  saved, it's also named in an error message, whose printing is only tested. A run that has no other
  error ends with 1 just when there's such a group, or one that's too large during the update.
- Applying the changes to the live rows gives exactly the new sheet's rows, and no change is of a row
  that's in both. Wherever the import stops, a search that gets an ad from both sheets still gets one.
  Until it ends, a search may also get an ad that neither sheet gives it. Writing the changes as CSV is
  only tested.
- If an Add row leaves a group over a limit that it ends within, the group is in the report with its
  highest such count, and is named in the error message. The count takes each change to add or remove
  one row. That no change is listed twice is only tested.
- A group that's off has no row in the sheet, not even an added exclusion. No change adds a row to it,
  and it's never over its limit. Telling which groups are off is only tested.
- If a search reaches two groups, the report names them together. Without `--verbose`, a pair of
  equal priority may be left out if no keyword's own words reach both, and then the report says that
  there are more. Each overlap that's listed has an example that reaches both groups, and a true
  reason. Printing those is only tested.
- The first line of a trace names just the groups that the search reaches. The lines below it are only
  tested.
- The sheet and the changes that are saved, and the report that's printed, are of the same compiled
  groups. Those come from the campaign file alone, with or without `--since`.
- Dropping keywords, adding exclusions and finding overlaps always end, and can't crash unless they run
  out of memory or stack. That says nothing of how long they take. That the rest of a run doesn't crash
  is only tested.

**Checked as the program runs**

- A keyword has at least one word, and none is the `*` that stands for any other word. The proofs
  rely on this. A pattern that would break it is refused as a mistake, which is only tested.

**Only tested**

- Tests cover reading the file and the command line, expanding patterns, applying the settings at the top
  of the file, and telling which spellings are the same word. That includes curly apostrophes, counting
  combinations, and refusing invisible characters, a group's line after a stray comma, a list's name as a
  choice and a misplaced `#`.
- They cover reading the live sheet, telling which of its groups, types and words are the campaign's, and
  refusing an Action column.
- They check that switching groups off gives the same sheet as deleting them, and what the report says of
  those groups.
- They check that every redundant keyword is dropped, that exclusions are shortened, and that the rows are
  in order, both in the sheet and within each step of the changes.
- They cover the rest of the report. That's the table, each group's changes, the searches that lose their
  ad, the keywords that no search can reach, which lost search is given as the reason for an overlap, how
  many ties are left out without `--verbose`, and that it has no other lines.
- They check that some large or tangled campaigns finish in time, and that the brief report's memory doesn't
  grow with the ties that it leaves out.
- They check that `--out` and `--changes` save their files whole or not at all, that neither overwrites an
  input or the other, and that errors have the right exit codes.

Generated campaigns, with and without lists, choices, optional parts, settings at the top and groups
that are off, are checked against a brute-force model. It reads back the sheet and every section of the
report, both verbose and brief. It also imports the changes to generated live sheets a row at a time, and
tries every short search after each. No sheet has been uploaded to a real advertising platform.

## The fine print

[NOTES.md](NOTES.md) has the rules that must always hold, and the smaller ones that aren't given here.

### Known limits

- Only a plain comma splits a list, and it always does. So `1,000` is two entries, and `、` splits none.
- A list with no final comma ends on that line.
- In a choice, the name of a list that's defined further down is a plain word.
- An indented `group` or `search` line is obeyed, or is an entry if it follows a list's final comma.
- A live row counts whatever a Status column says. One whose Campaign cell is blank, or has an invisible
  character, is taken for another campaign's.
- Names take ß for ss, and words don't.
- The platform is assumed to take ’ for '. If a live group has a row in both spellings, that's a repeated
  row, and only the first gets a Remove row.
- Some listed overlaps can be separated by hand, with an exclusion that's longer than the higher keyword.
- Ties that a keyword's own words show are never cut short, so many groups of one priority that share a
  keyword give a very long report.

### Words, lists and comments

The curly apostrophes ‘ and ’ are read as ', which is how the sheet and the report spell a word. Names of
campaigns, groups and lists keep the apostrophe that you typed. Other punctuation that's allowed stays part
of its word, so "shoes." isn't "shoes", as "dr. martens" needs its full stop.

Choices are always plain words, so one that's just the name of a list above it is refused. For an optional
list write `{colour?}`, and to join two lists write `list unwanted = {rivals}, {junk}`. A list's entry is
never empty, so even with `list verb = {buy|}`, write `{verb?}` to leave it out.

A list's later line is refused if its first word is `off`, `exclude`, `exact`, `phrase`, `any-order`,
`priority` or `limit`, in lower case, so that a stray comma can't swallow a group's line. Put an entry
such as `off white` after another on the same line. `off-road` and `Priority mail` can begin one.

In a pattern, `c#` and `#1` are words, but a word that begins with `#` is refused unless a digit from 0 to 9
comes next. So a hashtag can't be a keyword. An entry such as `#1 rated` is refused at the start of a list's
later line, where it looks like a comment, so put it after another entry on the same line.

### The limit on combinations

A file may have 5,000,000 combinations in all. A pattern has the product of its parts' numbers of
choices, where a `?` adds one choice, and repeats and combinations with no words count. Every list
entry, keyword and exclusion is added up in the file's order, and the exclusions above the first group
count again at each `group` line after the first. The first line that takes the total over is refused
before it's expanded. This limit doesn't bound the added exclusions, the running time or a keyword's
length, so lists that each say the one before twice can use up the memory.

### Groups that are off

An indented `off` may be anywhere in a group. It's refused if it isn't indented below a group, comes twice
in one, or is followed by anything but a comment. If every group is off, the sheet is just its header.

- The group is still read and checked, and counts toward the limit on combinations.
- It's in the report's table as `Sale (off)`, with its priority, its limit and 0 for every count. It's
  never over its limit, and has no dropped keywords, added exclusions, overlaps or unreachable keywords.
- A trace says `Sale: would match, but is off` if the group has a keyword for the search, unless an
  exclusion that you wrote for it, or for all groups, turns the search away. These lines follow those of
  the other groups, in the campaign's order, and come before any `Before:` line.
- With `--since`, its live rows are removed in the same steps as a gone group's, and its line of changes
  is marked `(off)`. With no live rows, it has no line. Once it's back on, it's `(new)` as usual.

### The live sheet and the changes

The live sheet needs the sheet's four columns, in any order. Other columns, other campaigns' rows, blank
lines and a byte order mark are ignored. Rows are the same if they have the same group, type, and words
in the same order, ignoring case, spacing and whether a word's apostrophe is curly, and a repeat counts
once. Bad CSV, a missing or repeated column, an empty group name, an unknown type and a keyword that no
campaign file could give are refused with their line. So is a column headed Action, which is the mark of
a file of changes. A file that only has other campaigns' rows is refused with no line.

The changes come in these steps:

1. Add the exclusions of new groups.
2. Add keywords.
3. Remove exclusions from groups that stay.
4. Add exclusions to groups that stay.
5. Remove keywords.
6. Remove the exclusions of groups that are gone or off.

Within a step, Add rows have the new sheet's order and spelling, and Remove rows have the live one's. The
report counts them in lines such as `All shoes: keywords +1 -1, exclusions +1 -1`, and marks a group that's
`(new)`, `(gone)` or `(off)`.

## Changing the program

`src/main.stet` is the command, and each module begins by saying what it's for. A run reads the file in
`campaign` and `pattern`, compiles it in `plan`, and words the result in `sheet` and `report`. An update
also goes through `live`, `update` and `comparison`.

The tests of whole runs are in `src/tests/`, in a file for each subject, and the generator and the models
that they share are in `src/tests/helpers/`. A module's own tests are beside it. The scripts in `test/` run
the built program, mostly on large campaigns. `stet test` runs the quick tests, and a change has to pass
`stet prove --thorough` and `stet test --thorough --scripts`.
