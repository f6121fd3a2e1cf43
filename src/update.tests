import ./plan
import ./samples { campaign_of, update_of }

// The lines of the changes from these live rows to these groups, without the header.
fn changes_from(rows: [Str], groups: [Str]) -> List<Text> {
  source = campaign_of(groups)
  compiled = plan.compile(source.groups).groups
  text = update_of(rows, source, compiled).to_csv(source.name, compiled)
  expect text.starts_with("Action,Campaign,Ad Group,Keyword,Criterion Type\r\n")
  text.lines()[1..].map(line => Text(line))
}

test "the six steps come in order, and a row that's in both sheets is left out" {
  expect changes_from(
    [
      "Gone,g,Negative Exact",
      "Stays,a,Exact",
      "Gone,f,Exact",
      "Stays,b,Exact",
      "Stays,c,Negative Exact",
    ],
    ["Stays; exact a; exact d; exclude exact e", "New; exact h; exclude exact i"],
  )
    == [
      "Add,Test,New,i,Negative Exact",
      "Add,Test,Stays,d,Exact",
      "Add,Test,New,h,Exact",
      "Remove,Test,Stays,c,Negative Exact",
      "Add,Test,Stays,e,Negative Exact",
      "Remove,Test,Gone,f,Exact",
      "Remove,Test,Stays,b,Exact",
      "Remove,Test,Gone,g,Negative Exact",
    ]
}

test "a group that only had exclusions isn't new" {
  expect changes_from(["A,b,Negative Exact"], ["A; exact a; exclude exact c"])
    == ["Add,Test,A,a,Exact", "Remove,Test,A,b,Negative Exact", "Add,Test,A,c,Negative Exact"]
}

test "each row is spelled as in its own sheet" {
  expect changes_from([`"a,  ""B""",Shoes  Red, broad`], [`A, "b"; any-order Red Shoes`])
    == [`Add,Test,"A, ""b""",red shoes,Broad`, `Remove,Test,"a,  ""B""",Shoes  Red, broad`]
}

test "a group that's off keeps its exclusions until its keywords have gone, and gains no row" {
  expect changes_from(
    ["Off,a,Negative Exact", "Gone,b,Negative Exact", "Off,c,Exact", "On,d,Negative Exact"],
    ["Off; off; exact c; exact e; exclude exact a", "On; exact f; exclude exact g"],
  )
    == [
      "Add,Test,On,f,Exact",
      "Remove,Test,On,d,Negative Exact",
      "Add,Test,On,g,Negative Exact",
      "Remove,Test,Off,c,Exact",
      "Remove,Test,Off,a,Negative Exact",
      "Remove,Test,Gone,b,Negative Exact",
    ]
}
