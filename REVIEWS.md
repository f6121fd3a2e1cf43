# Reviews

## 2027-01-09, at 0407e97

One bug was found, which is about time. No wrong sheet, change or report was found, apart from the
doubtful cases that are listed for the owner.

### What was tried
- 5,000 random updates, with groups that are off, against a separate brute-force model: the searches
  that each group gets, dropped keywords, overlaps, limits, unreachable keywords, lost searches, the
  `off` and `Before:` lines of a trace, and stopping the import after each row. All agreed.
- About 9,000 sheets with odd capitals, accents and joiners, each read back by `--since`. None had a change.
- Misplaced and misspelled `off`, extreme priorities, and text that resembles a directive or a comment.
- Live sheets that are cut short, joined together, badly quoted or have an Action column.
- Outputs through links, hard links and redirections, a full device, and piping the program into itself.
- The largest group, on and then off (11 s each), up to 20,000 groups, and hand-written exclusions in
  several shapes.

### Bug: a higher group's own exclusions turn seconds into minutes
Here the author writes by hand the very exclusions that the program would add:

    list() { echo "list $1 = $(seq -f "$1%g" -s ', ' 0 "$2")"; }
    { echo 'campaign P'; list brand 399; list model 99; cat <<'END'
    group Exact
      priority 2
      exact {brand} {model} shoes
    group Phrase
      priority 1
      phrase {brand} {model} shoes
      exclude exact {brand} {model} shoes
    group All
      any-order shoes
    END
    } > funnel.campaign
    tmp/main funnel.campaign --out sheet.csv

**It should take seconds.** Without the `exclude` line, the program writes the same sheet, byte for byte,
in 0.4 s. The file uses 120,501 of its 5,000,000 combinations. **It took 145 s.** With 100 brands it took
9 s, so the time grows with the square.

Exclusions that have nothing to do with any keyword do it too. Take lists of 500 brands, 1,000 models and
5,000 junk words:

    group Models
      priority 1
      exact {brand} {model} shoes
      exclude any-order {junk}
    group All
      any-order shoes

That took 193 s, and 40 s with 100 brands. It took 4 s with the `exclude` line above the first group, or
without it.

So does a ladder of 300 groups above `any-order shoes`, where group N has priority N, the keyword
`any-order bN shoes`, and `exclude any-order bM` for each higher M. That took 111 s, and 0.2 s for the same
sheet without the exclusions.

The owner has said that a run has no time limit, and that README.md's slow shapes can stay. The first two
cases aren't among those, though the ladder is like one of them. README.md gives 5 to 25 s for a million
keywords in a few nested groups, and said that higher groups with many exclusions don't make the time
explode.

### For the owner to decide
Each of these was seen, with exit code 0 and no warning. Most follow a rule in README.md or NOTES.md.
1. **A list's stray final comma swallows the next indented line.** Inside a group, `list c = red, blue,`
   and then an indented `off` leaves the group on and in the sheet. With `exclude any-order free` there,
   the exclusion is lost, and `exact {c} shoes` gives the keyword "exclude any-order free shoes". Should an
   entry that reads as a group's line be refused?
2. **A stopped import can buy searches that neither sheet wants.** A live group has Broad "shoes" and
   Negative Broad "free", and now has just `exact boots`. The changes remove "free" before "shoes", so
   "free shoes" gets an ad in between. The order only promises that no search loses one.
3. **A new exclusion can lose searches that aren't listed.** Add `exclude any-order red` to a live group
   with Broad "shoes". "red shoes" loses its ad, and there's no "Searches that lose their ad" section.
4. **A list that's defined further down is a plain word in a choice.** `exclude any-order {rivals|junk}`
   above `list rivals = nike` excludes the word "rivals", and "nike shoes" still gets the ad.
5. **A comma in a number splits a list's entry.** `list size = 500, 1,000` and
   `phrase {size} piece puzzle` give "1 piece puzzle" and "000 piece puzzle". The other way round, `、` and
   `，` don't split one, so `list c = 赤、青，黒` has a single entry.
6. **An indented `group` or `search` line is obeyed.** In a group that's off, `group discount` (a keyword
   whose kind was forgotten) starts a group that's on, and the keywords below it go in the sheet.
7. **The live sheet's Status column is ignored.** A platform's export with a row marked Removed or Paused
   counts as live, so the changes don't add that row back.
8. **Names take ß for ss, although words don't.** For `campaign Maße`, a live row of the other campaign
   `Masse` gets a Remove row. Two groups with those names are refused as one.
9. **An invisible character in the live sheet's Campaign cell or header isn't refused.** A row of "Shop"
   with a zero-width space after it is another campaign's, so it's never removed. A file of changes with
   two byte order marks gets past the refusal of Action, and its Remove rows count as live.
10. **Many small groups are slow, which README.md doesn't list.** 3,000 products, each with an exact group
    above a phrase group, and 50 shared exclusions took 48 s. 20,000 groups of one phrase each took 17 s.
