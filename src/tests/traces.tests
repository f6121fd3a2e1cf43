// A trace shows what the sheet really does with a sample search.
import server/scenarios { CommandResult, run_command }
import /src/main { with_files }

test "sample searches are traced, from the file and then the command line" with scenarios {
  text = """
    campaign C
    group Shoes
      phrase shoes
      exclude any-order free
    group Boots
      any-order boots
    search Red Shoes
    search free shoes
    """
  with_files(text, () => {
    expect run_command("in -s hats --search boots,shoes").stdout.ends_with("""
      Sample searches
        "red shoes" -> Shoes
          Shoes: matches phrase "shoes"
        "free shoes" -> no ad
          Shoes: matches phrase "shoes", blocked by its own any-order "free"
        "hats" -> no ad
        "boots shoes" -> Shoes and Boots (overlap)
          Shoes: matches phrase "shoes"
          Boots: matches any-order "boots"

      Overlaps that couldn't be separated
        Shoes and Boots both get "shoes boots": both have priority 0

      """)
    expect run_command("in -s ,")
      == CommandResult { exit_code: 2, stderr: "keywords: --search needs at least one word\n" }
    expect run_command("in -s a\u{200b}")
      == CommandResult { exit_code: 2, stderr: "keywords: --search has an invisible character\n" }
  })
}
