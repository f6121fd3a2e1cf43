// The command, which is the only module that reads or writes anything.
import cli
import io
import system
import ./campaign { Campaign, Mistake }
import ./group { Group }
import ./plan
import ./report
import ./sheet
import ./vocabulary

// Compiles a campaign's patterns into keywords, and steers each search to its intended group.
data Options {
  campaign: cli.File,
  out: cli.File?,        // write the upload sheet to this file
  searches: List<Text>,  // trace this search too
  verbose: Bool,         // list every change, and don't cut long lists short
}

Options is cli.Cli {
  campaign as "CAMPAIGN",
  out as "-o --out SHEET",
  searches as "-s --search WORDS",
  verbose as "-v --verbose"
}

// Files are only written by `save_sheet`.
claim never uses files except [files.read, save_sheet]

type Failure = bad_input(Text) | output_lost(Text)

fn read_campaign(file: cli.File) -> Campaign {
  campaign.parse(io.read_text(file.path())) catch e {
    fail Failure.bad_input(match e {
      io.Error(error) => error.unquoted()
      Mistake(mistake) => {
        place = if mistake.line is some(line) { ":{line}" } else { "" }
        "{file.path()}{place}: {mistake.message}"
      }
    })
  }
}

fn save_sheet(text: Str, out: Path, source: Path) {
  is_source = io.is_same_file(out, source) catch e { fail Failure.output_lost(e.unquoted()) }
  if is_source {
    fail Failure.bad_input("the sheet would overwrite the campaign file")
  }

  io.save_or_print(out, add => add(text)) catch e { fail Failure.output_lost(e.unquoted()) }
}

// These are the compiled groups, and any that are too large have been reported.
spec fn was_checked(groups: [Group]) -> Bool {
  (any plan.compile(_) returned compiled { compiled.groups == groups })
    and any report_oversized(checked) returned _ { checked == groups }
}

fn run(options: Options) -> u8 {
  // There's one campaign and one plan, and the sheet and the report are both of that plan.
  claim read_campaign.calls.size <= 1 and plan.compile.calls.size <= 1
  claim before plan.compile(groups) {
    any read_campaign(_) returned found { found.groups == groups }
  }

  claim before sheet.to_csv(_, groups, _) { was_checked(groups) }
  claim before report.write(_, shown, is_verbose) {
    was_checked(shown.groups) and is_verbose == options.verbose
  }

  claim before save_sheet(saved, _, _) { sheet.to_csv returned saved }
  claim before io.write_stdout(printed) {
    any report.write(_, _, _) returned words { words == printed }
  }

  claim if succeeds {
    io.write_stdout returned _ and report_oversized returned result
  }

  var source = read_campaign(options.campaign)
  for typed in options.searches {
    search = source.vocabulary.search(typed)
    if search.is_empty() { fail Failure.bad_input("--search needs at least one word") }
    if vocabulary.first_invisible(typed) is not none {
      fail Failure.bad_input("--search has an invisible character")
    }

    source.samples.push(search)
  }

  compiled = plan.compile(source.groups)

  // This comes first, so that it's reported even if the rest of the output is lost.
  exit_code = report_oversized(compiled.groups)
  if options.out is some(out) {
    text = sheet.to_csv(source.name, compiled.groups, source.vocabulary)
    save_sheet(text, out.path(), options.campaign.path())
  }

  text = report.write(source, compiled, options.verbose)
  io.write_stdout(text) catch e {
    fail Failure.output_lost("the report is incomplete: {e.text()}")
  }

  exit_code
}

fn report_oversized(groups: [Group]) -> u8 {
  claim result == if groups.any(group => sheet.is_oversized(group)) { 1 } else { 0 }
  claim every group in groups {
    if sheet.is_oversized(group) {
      any report_error(_, message) returned _ { message.contains(group.name) }
    }
  }

  names = sheet.oversized(groups).map(at => groups[at].name)
  if names.is_empty() { return 0 }
  message = "over the size limit: {names.join(", ")}"

  // The proof is much slower without these steps.
  prove every group in groups {
    if sheet.is_oversized(group) { names.has(group.name) }
  }

  prove every name in names { message.contains(name) }
  report_error(1, message)
}

fn report_error(exit_code: u8, message: Str) -> u8 {
  claim result == exit_code and io.report called

  io.report(exit_code, "keywords: {system.unquoted_line(message)}")
}

fn main() -> u8 {
  claim every run(_) returned exit_code { result == exit_code }

  options = cli.read<Options>("keywords") catch e { return cli.report(e) }
  run(options) catch failure {
    match failure {
      :bad_input(message) => report_error(2, message)
      :output_lost(message) => report_error(3, message)
    }
  }
}
