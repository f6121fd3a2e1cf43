# Reviews

## 2027-01-09, at 0407e97

One bug was found, which is about time. No wrong sheet, change or report was found, apart from the
doubtful cases that are listed for the owner.

### What was tried
- 5,000 random updates, with groups that are off, against a separate brute-force model: the searches
  that each group gets, dropped keywords, overlaps, limits, unreachable keywords, lost searches, the
  `off` and `Before:` lines of a trace, and stopping the import after each row. All agreed.
- About 9,000 sheets with odd capitals, accents and joiners, each read back by `--since`. None had a change.
- Misplaced and misspelled `off`, extreme priorities, and text that resembles a directive or a comment.
- Live sheets that are cut short, joined together, badly quoted or have an Action column.
- Outputs through links, hard links and redirections, a full device, and piping the program into itself.
- The largest group, on and then off (11 s each), up to 20,000 groups, and hand-written exclusions in
  several shapes.

### Bug: a higher group's own exclusions turn seconds into minutes
Here the author writes by hand the very exclusions that the program would add:

    list() { echo "list $1 = $(seq -f "$1%g" -s ', ' 0 "$2")"; }
    { echo 'campaign P'; list brand 399; list model 99; cat <<'END'
    group Exact
      priority 2
      exact {brand} {model} shoes
    group Phrase
      priority 1
      phrase {brand} {model} shoes
      exclude exact {brand} {model} shoes
    group All
      any-order shoes
    END
    } > funnel.campaign
    tmp/main funnel.campaign --out sheet.csv

**It should take seconds.** Without the `exclude` line, the program writes the same sheet, byte for byte,
in 0.4 s. The file uses 120,501 of its 5,000,000 combinations. **It took 145 s.** With 100 brands it took
9 s, so the time grows with the square.

Exclusions that have nothing to do with any keyword do it too. Take lists of 500 brands, 1,000 models and
5,000 junk words:

    group Models
      priority 1
      exact {brand} {model} shoes
      exclude any-order {junk}
    group All
      any-order shoes

That took 193 s, and 40 s with 100 brands. It took 4 s with the `exclude` line above the first group, or
without it.

So does a ladder of 300 groups above `any-order shoes`, where group N has priority N, the keyword
`any-order bN shoes`, and `exclude any-order bM` for each higher M. That took 111 s, and 0.2 s for the same
sheet without the exclusions.

The owner has said that a run has no time limit, and that README.md's slow shapes can stay. The first two
cases aren't among those, though the ladder is like one of them. README.md gives 5 to 25 s for a million
keywords in a few nested groups, and said that higher groups with many exclusions don't make the time
explode.

### For the owner to decide
Each of these was seen, with exit code 0 and no warning. Most follow a rule in README.md or NOTES.md.
1. **A list's stray final comma swallows the next indented line.** Inside a group, `list c = red, blue,`
   and then an indented `off` leaves the group on and in the sheet. With `exclude any-order free` there,
   the exclusion is lost, and `exact {c} shoes` gives the keyword "exclude any-order free shoes". Should an
   entry that reads as a group's line be refused?
2. **A stopped import can buy searches that neither sheet wants.** A live group has Broad "shoes" and
   Negative Broad "free", and now has just `exact boots`. The changes remove "free" before "shoes", so
   "free shoes" gets an ad in between. The order only promises that no search loses one.
3. **A new exclusion can lose searches that aren't listed.** Add `exclude any-order red` to a live group
   with Broad "shoes". "red shoes" loses its ad, and there's no "Searches that lose their ad" section.
4. **A list that's defined further down is a plain word in a choice.** `exclude any-order {rivals|junk}`
   above `list rivals = nike` excludes the word "rivals", and "nike shoes" still gets the ad.
5. **A comma in a number splits a list's entry.** `list size = 500, 1,000` and
   `phrase {size} piece puzzle` give "1 piece puzzle" and "000 piece puzzle". The other way round, `、` and
   `，` don't split one, so `list c = 赤、青，黒` has a single entry.
6. **An indented `group` or `search` line is obeyed.** In a group that's off, `group discount` (a keyword
   whose kind was forgotten) starts a group that's on, and the keywords below it go in the sheet.
7. **The live sheet's Status column is ignored.** A platform's export with a row marked Removed or Paused
   counts as live, so the changes don't add that row back.
8. **Names take ß for ss, although words don't.** For `campaign Maße`, a live row of the other campaign
   `Masse` gets a Remove row. Two groups with those names are refused as one.
9. **An invisible character in the live sheet's Campaign cell or header isn't refused.** A row of "Shop"
   with a zero-width space after it is another campaign's, so it's never removed. A file of changes with
   two byte order marks gets past the refusal of Action, and its Remove rows count as live.
10. **Many small groups are slow, which README.md doesn't list.** 3,000 products, each with an exact group
    above a phrase group, and 50 shared exclusions took 48 s. 20,000 groups of one phrase each took 17 s.

## 2027-01-09, at 901ed57

A second look at the same code. It found one small bug that gives a wrong answer, and three more shapes
of campaign that take minutes. The first review's findings aren't repeated.

### What was tried
- 24,000 damaged campaign files (stray symbols, moved or missing lines, files cut short) against a separate
  reader written from README.md and NOTES.md. The two refused the same files. For the 5,750 that were
  accepted, the keywords, the exit code and the groups that each keyword's words reach were right.
- Unicode's format characters, blanks and fillers, at the end of an exclusion.
- Live sheets with lone CRs, blank cells, a second header, line breaks in cells and a platform's own marks.
- Killing 24 runs as they saved, six runs saving one file at once, a file size limit, closed streams, pipes
  as both inputs, and odd paths. The sheet was always the old one or the new one, whole.
- About 100 campaigns for time: 500,000 lines, 100,000 lists, 300,000 samples, funnels of the three kinds,
  grids of groups that exclude each other's words, and tiers. The slowest are below. Three or four ran at
  once, on four cores.

### Bug 1: some invisible characters still undo an exclusion
    printf 'campaign S\ngroup A\n  any-order shoes\n  exclude any-order free\342\240\200\n' > blank.campaign
    tmp/main blank.campaign --search 'free shoes'

The character after "free" is U+2800, the Braille blank, which is used as a space in text on social media.
**Line 4 should be refused with exit code 2,** as it is with U+200B, since NOTES.md says that invisible
characters are refused anywhere in the file. **The program ends with 0 and prints `"free shoes" -> A`.**
The sheet has a row that looks like Negative Broad "free", and doesn't block that word.

So do U+FFF9 to U+FFFB, and U+FFFC, which is left behind when text with a picture in it is pasted. Some
fonts show those, and others don't.

### Bug 2: a few thousand plain lines take minutes
This writes 150 groups in six priorities, each with 20 keywords and three exclusions, and no lists:

    cat > plain.py <<'END'
    import random
    random.seed(1)
    def words(k): return ' '.join(f'w{int(200 ** random.random())}' for _ in range(k))
    print('campaign P')
    for n in range(150):
        print(f'group G{n}\n  priority {n % 6}')
        for k in range(20): print(' ', ['any-order', 'phrase', 'exact'][k % 3], words(2 + k % 2))
        for _ in range(3): print(f'  exclude any-order w{random.randint(1, 200)}')
    END
    python3 plain.py > plain.campaign
    tmp/main plain.campaign --out sheet.csv

**It should take seconds.** It has 3,450 combinations, and without the `exclude` lines it takes 0.4 s for a
larger sheet. **It took 135 s.** 50 groups took 0.9 s and 100 took 18 s, so twice the groups take 20 times
as long. With `junk` for `w` in the exclusions, so that no keyword has their words, it took 57 s.

### Bug 3: switching off one group turns a second into six minutes
Each tier leaves the next one's word to it, as in test/large.sh:

    { echo 'campaign P'
      for n in $(seq 150); do
        printf 'group G%s\n  priority %s\n  any-order p%s shoes\n  exclude any-order p%s\n' $n $n $n $((n + 1))
      done
      printf 'group All\n  any-order shoes\ngroup Top\n  priority 151\n  any-order p151 shoes\n  off\n'
    } > tiers.campaign
    tmp/main tiers.campaign --out sheet.csv

**It should take seconds.** Without `off` it takes 1.1 s. With it, the sheet has 451 rows and the report
22,507 lines, and **it took 361 s.** Leaving Top out is slow too: 50 tiers took 2 s, and 100 took 48 s.

### Bug 4: exact keywords that no higher group touches take minutes
    list() { echo "list $1 = $(seq -f "$1%g" -s ', ' "$2")"; }
    { echo 'campaign P'; list brand 500; list model 1000; list town 10000; cat <<'END'
    group Local
      priority 1
      any-order shop {town}
    group General
      any-order shop
      exact {brand} {model} shoes
    END
    } > exact.campaign
    tmp/main exact.campaign --out sheet.csv

**It should take seconds.** The exact keywords share no word with Local, and with that line in a group of
its own, a sheet of the same size takes 1.9 s. **It took 164 s,** and the file has no exclusions at all.

The owner has said that a run has no time limit, and that README.md's slow shapes can stay. Bug 4 is near
its "two groups of 10,000 keywords", and bug 2 is near its "100 groups that all use and exclude the same 30
words", though not with `junk`. Bug 3 is like none of them. README.md gives 10 to 20 s for those shapes,
and its only example of minutes has tens of thousands of keywords.

### For the owner to decide
Each of these was seen with exit code 0. Only the last two show in the report.
1. **A live row with a blank Campaign cell is taken for another campaign's.** With `Shop,All,shoes,Broad`
   and then `,All,boots,Broad`, a campaign of just "shoes" has no changes, so "boots" stays live. A blank
   group name is refused. Should this be?
2. **A curly apostrophe makes another word.** `exclude any-order women’s`, as a word processor types it,
   doesn't block "women's". Curly double quotes are refused. In a sample search, `¿shoes?`, `«shoes»` and
   `shoes？` get "no ad" where `shoes?` gets one.
3. **A joiner is allowed after scripts that don't need one.** `exclude any-order 免费` with U+200C after it
   is accepted, and doesn't block 免费.
4. **A list can lose its later entries.** Below a group, `list j = free, jobs` with no final comma and then
   an indented `exact fit` gives that group the keyword "fit". After a final comma, an unindented
   `#1 rated,` is a comment, and the list goes on without it.
5. **Some listed overlaps could be separated.** Hi has priority 1, `any-order red` and
   `exclude any-order hats`. Lo has `any-order shoes`, `any-order hats` and `exclude any-order shoes hats`.
   The report says that both get "red shoes", since Lo can't exclude "red". But Lo could exclude
   any-order "red shoes" and lose nothing. Should an exclusion ever be longer than the higher keyword?
6. **The brief report has no bound on ties that a keyword shows.** 2,000 groups of one priority that each
   have `exact acme` print 2,000,000 lines for that one search, without `--verbose`.
