// A keyword is dropped only when another in the same group covers all its searches.
import server/scenarios { run_command }
import /src/main { sheet_rows, with_files }
import ./helpers/author { Run, run }
import ./helpers/model { read_term, searches }

test "a redundant keyword is dropped, but not for another group's sake" with scenarios {
  text = """
    campaign C
    group Shoes
      exact red shoes
      phrase \{red|} shoes
    group Copy
      exact red shoes
    """
  with_files(text, () => {
    printed = run_command("in -o out --verbose").stdout
    expect sheet_rows() == ["C,Shoes,shoes,Phrase", "C,Copy,red shoes,Exact"]
    expect printed.contains("""
      Dropped keywords
        Shoes: phrase "red shoes" is covered by phrase "shoes"
        Shoes: exact "red shoes" is covered by phrase "shoes"
      """)
    expect not run_command("in").stdout.contains("Dropped keywords")
  })
}

test "a keyword is missing only if one that's in the sheet has all its searches" (seed: u64) {
  Run { written, uploaded, .. } = run(seed)
  for at, ad in written {
    for term in ad.keywords {
      wanted = [term.words] + searches.filter(search => term.hits(search))
      expect uploaded[at].keywords.any(kept => wanted.all(search => kept.hits(search)))
    }
  }
}

test "the keywords in the sheet and those listed as dropped are just those written" (seed: u64) {
  Run { written, uploaded, report: printed, .. } = run(seed)
  for at, ad in uploaded {
    var accounted = ad.keywords.map(term => term.shown())
    for line in ad.lines_under("Dropped keywords", printed) {
      (dropped, some(cover)) = line.cut_text(" is covered by ") else panic("it names a cover")
      expect ad.keywords.has(read_term(cover))
      expect read_term(cover).hits(read_term(dropped).loosest_search())
      accounted.push(dropped)
    }

    expect accounted.sorted() == written[at].keywords.map(term => term.shown()).sorted()
    for term in ad.keywords {
      expect ad.keywords.count(other => other.hits(term.loosest_search())) == 1
    }
  }
}
