// The command line, the files that it names, and the exit codes for errors.
import server/scenarios { CommandResult, check_all_or_nothing, read_file, run_command }
import /src/main { live_shoes, refusal, shoes_campaign, with_files }

const one_group = """
  campaign Shoes, "new"
  group All
    any-order boots
    phrase \{red|blue} shoes
    exact shoes
    exclude any-order free
    exclude phrase second hand
    exclude exact puss in boots
  """

test "the sheet has a row for each keyword and exclusion" with scenarios {
  with_files(one_group, () => {
    expect run_command("in --out out").exit_code == 0
    expect read_file("out")
      == [
        `Campaign,Ad Group,Keyword,Criterion Type`,
        `"Shoes, ""new""",All,boots,Broad`,
        `"Shoes, ""new""",All,shoes,Exact`,
        `"Shoes, ""new""",All,red shoes,Phrase`,
        `"Shoes, ""new""",All,blue shoes,Phrase`,
        `"Shoes, ""new""",All,free,Negative Broad`,
        `"Shoes, ""new""",All,second hand,Negative Phrase`,
        `"Shoes, ""new""",All,puss in boots,Negative Exact`,
        "",
      ].join("\r\n")
  })
}

test "a mistake is reported with its line, and leaves the earlier sheet alone" with scenarios {
  with_files("campaign A\nlimit lots", () => {
    expect run_command("in -o out") == CommandResult {
      exit_code: 2,
      stderr: "keywords: in:2: a limit is a whole number of rows\n",
    }

    expect read_file("out") == "earlier"
  })
}

test "a mistake in the whole file or on the command line ends with 2 as well" with scenarios {
  with_files("campaign A", () => {
    expect run_command("in -o out")
      == CommandResult { exit_code: 2, stderr: "keywords: in: the campaign has no groups\n" }
    expect run_command(each("in --sheet out", "-o out")).exit_code == 2
    expect read_file("out") == "earlier"
  })
}

test "a file that can't be read or written is reported" with scenarios {
  with_files(one_group, () => {
    expect run_command("x")
      == CommandResult { exit_code: 2, stderr: "keywords: x: no such file or folder\n" }
    expect run_command("in -o x/out")
      == CommandResult { exit_code: 3, stderr: "keywords: x/out: no such file or folder\n" }
    expect run_command("in -o ./in") == CommandResult {
      exit_code: 2,
      stderr: "keywords: the sheet would overwrite the campaign file\n",
    }

    expect read_file("in") == one_group
  })
}

test "whatever fails, the sheet is the earlier one or the whole new one" with scenarios {
  with_files(one_group, () => check_all_or_nothing("in -o out"))
}

test "whatever fails, the changes are the earlier ones or the whole new ones" with scenarios {
  with_files(shoes_campaign, live_shoes, () => {
    check_all_or_nothing("in --since live.csv --changes changes.csv")
  })
}

test "changes that can't be saved are reported" with scenarios {
  with_files(shoes_campaign, live_shoes, () => {
    expect run_command("in --since live.csv --changes x/new.csv")
      == CommandResult { exit_code: 3, stderr: "keywords: x/new.csv: no such file or folder\n" }
  })
}

test "--changes needs a live sheet" with scenarios {
  with_files(shoes_campaign, live_shoes, () => {
    expect refusal("in --changes changes.csv --out out").contains("--changes needs --since")
    expect refusal("in --since x --changes changes.csv --out out")
      == "keywords: x: no such file or folder\n"
  })
}

test "neither output may overwrite an input or the other output" with scenarios {
  (outputs, message) = each(
    ("--changes changes.csv --out ./live.csv", "the sheet would overwrite the live sheet"),
    ("--changes changes.csv --out ./in", "the sheet would overwrite the campaign file"),
    ("--changes ./live.csv --out out", "the changes would overwrite the live sheet"),
    ("--changes ./in --out out", "the changes would overwrite the campaign file"),
    ("--changes ./out --out out", "the changes would overwrite the sheet"),
    ("--changes ./new.csv --out new.csv", "the changes would overwrite the sheet"),
  )
  with_files(shoes_campaign, live_shoes, () => {
    expect refusal("in --since live.csv {outputs}") == "keywords: {message}\n"
  })
}
