# Notes

## Open questions about the spec
- **What does it mean for an exclusion to "block" a search?** It's taken to mean that the group would
  have got the search without it. So "running shoes" may be given the single blocking word "red",
  although no group accepts "red hats", because that search never matched the group anyway.
- **What counts toward a size limit, and what happens past it?** A group's size is taken to be its
  rows in the sheet, keywords and exclusions together. A group that's too large is reported and
  written in full, since cutting it would break one of the rules below.
- **Which platform is the sheet for?** The spec names none. Matching is literal, with no plurals,
  misspellings or synonyms, and any-order keywords are written as "Broad".
- **Must every overlap be named without `--verbose`?** Rule 5 is taken to be met if the report counts
  the ties that it leaves out, and says how to list them. Almost any two groups of one priority share
  some search that joins a keyword of each, so 2,000 groups have two million of these, in 146 MB of
  report. The cut can begin with seven groups. The alternative is to list them all, every time.
- **Which spellings differ only in case?** Those that are the same in lower case, with İ as the capital
  of i. So "STRASSE" isn't "straße", "ILIK" isn't "ılık", and "ΠΡΟΣ." isn't "προσ.". Treating them as
  one would drop a spelling from the sheet, which is only safe if the platform does the same.
- **May a list's entry be empty?** It's taken not to be, so with `list verb = {buy|}`, `{verb} shoes`
  gives only "buy shoes", and it takes `{verb?}` to get "shoes" too. Otherwise a list could make a
  keyword broader than its pattern shows.
- **Will the sheet be opened in a spreadsheet, or piped?** It's taken to be a file for an importer. So
  a group called `=1+1` or `-20% off` is written as it is, and with `--out /dev/stdout` the report
  follows the sheet in the same stream.

## Rules that must always hold
1. An added exclusion never blocks a search unless a higher-priority group accepts it.
2. No search that one of my groups accepts is left without an ad, and no group gets a search that I
   didn't ask for.
3. A keyword is dropped only when another in the same group covers all its searches.
4. No group exceeds its size limit without being reported.
5. If a search can still reach two groups, I'm told that those groups overlap.
6. A trace shows what the sheet really does with that search.
7. A choice between bars never quietly turns the name of a list above it into a word.
8. A file with too many combinations is refused at the line that takes it over.

## Other rules that a user would notice
- In the sheet, groups keep the file's order. A group's keywords come first, then its own exclusions,
  then the added ones, each with the broadest first. Words are in lower case, and rows end in CR LF.
- The sheet is replaced whole or not at all, and never overwrites the campaign file.
- Of two keywords that match the very same searches, one stays. Redundant exclusions are dropped too,
  without a mention, but one that was written by hand never gives way to an added one.
- An added any-order exclusion loses each word that it doesn't need. Phrases are never shortened.
- If a higher group's keyword can't safely be excluded as a whole, its own words are still excluded as
  an exact search. So are those of a keyword that was dropped.
- The report only says that an added exclusion blocks a search if none of the group's own does.
- A keyword whose searches are all blocked stays in the sheet, and the report points it out.
- Without `--verbose`, the report shows 20 such keywords for each group, and 20 of the pairs of equal
  priority that no written keyword's own words reach both of. It counts the rest.
- A repeated word in an any-order keyword is only needed once in the search.
- A keyword can't contain `, ; ? ! " “ ” | ( ) [ ] { } *`, and none of its words can start with
  `- + = @`. In a sample search, that punctuation separates words, apart from `*`. A Greek question
  mark counts as `;`.
- Control characters and other invisible ones are refused, in `--search` and anywhere in the file, even
  in a comment. A joiner or a variation selector is allowed, as Persian and emoji need, unless it
  follows a space, an ASCII character, or a Latin, Greek or Cyrillic letter.
- A name or a sample search may have any word that begins with `#`. A `#` that touches a brace, a bar or
  a comma doesn't stand alone, so in a pattern it's refused. While a list waits for its next entry, a
  line such as `#1 rated` is still a comment if it isn't indented.
- Names of groups and lists ignore case and spacing, and can't be used twice. A group needs at least
  one keyword.
- A choice is refused if it's a complete list's name, ignoring case and spacing. That name is still a
  word outside braces, in a longer choice, above the list and in the list's own entries.
- Braces stand for whole words, so `{colour}s` is refused. A combination with no words is skipped.
- A list gives a pattern one choice for each of its phrases, repeats included. So `list verb = {buy|}`
  counts two combinations where it's written, and `{verb}` then has one choice.
- Only the first mistake in a file is reported.
