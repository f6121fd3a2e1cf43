// A keyword is dropped only when another in the same group covers all its searches.
import server/scenarios { run_command }
import /src/main { sheet_rows, with_files }

test "a redundant keyword is dropped, but not for another group's sake" with scenarios {
  text = """
    campaign C
    group Shoes
      exact red shoes
      phrase \{red|} shoes
    group Copy
      exact red shoes
    """
  with_files(text, () => {
    printed = run_command("in -o out --verbose").stdout
    expect sheet_rows() == ["C,Shoes,shoes,Phrase", "C,Copy,red shoes,Exact"]
    expect printed.contains("""
      Dropped keywords
        Shoes: phrase "red shoes" is covered by phrase "shoes"
        Shoes: exact "red shoes" is covered by phrase "shoes"
      """)
    expect not run_command("in").stdout.contains("Dropped keywords")
  })
}
