// The command, which is the only module that reads or writes anything.
import cli
import file_details
import io
import system
import ./campaign { Campaign, Mistake }
import ./group { Group }
import ./keyword { Word }
import ./live { Live }
import ./plan
import ./reading
import ./report
import ./sheet
import ./size_limit { is_ever_oversized }
import ./update { Update }
import ./vocabulary { Vocabulary }

// Compiles a campaign's patterns into keywords, and steers each search to its intended group.
data Options {
  campaign: cli.File,
  out: cli.File?,        // write the upload sheet to this file
  since: cli.File?,      // compare it with this sheet, which was the last to be uploaded
  changes: cli.File?,    // write the rows to add and remove to this file
  searches: List<Text>,  // trace this search too
  verbose: Bool,         // list every change, and don't cut long lists short
} where changes is none or since is not none, "--changes needs --since"

Options is cli.Cli {
  campaign as "CAMPAIGN",
  out as "-o --out SHEET",
  since as "--since OLD",
  changes as "--changes FILE",
  searches as "-s --search WORDS",
  verbose as "-v --verbose"
}

// Files are only written by `save`.
claim never uses files except [files.read, save]

type Failure = bad_input(Text) | output_lost(Text)

fn read_campaign(file: cli.File) -> Campaign {
  campaign.parse(io.read_text(file.path())) catch e {
    fail Failure.bad_input(match e {
      io.Error(error) => error.unquoted()
      Mistake(mistake) => located(mistake, file)
    })
  }
}

fn read_search(typed: Str, edit vocabulary: Vocabulary) -> List<Word> {
  reading.search_words(typed, edit vocabulary) catch e {
    fail Failure.bad_input(match e {
      :no_words => "--search needs at least one word"
      :invisible(_) => "--search has an invisible character"
    })
  }
}

fn read_live(file: cli.File, source: Campaign) -> Live {
  live.parse(io.read(file.path()), source) catch e {
    fail Failure.bad_input(match e {
      io.Error(error) => error.unquoted()
      Mistake(mistake) => located(mistake, file)
    })
  }
}

fn located(mistake: Mistake, file: cli.File) -> Text {
  place = if mistake.line is some(line) { ":{line}" } else { "" }
  "{file.path()}{place}: {mistake.message}"
}

fn check_outputs(options: Options) {
  inputs = [(some(options.campaign), "the campaign file"), (options.since, "the live sheet")]
  for (output, name) in [(options.out, "the sheet"), (options.changes, "the changes")] {
    written = output else continue
    for (input, input_name) in inputs {
      if input is some(file) and io.is_same_file(written.path(), file.path()) {
        fail Failure.bad_input("{name} would overwrite {input_name}")
      }
    }
  }

  if options.out is some(out) and options.changes is some(changes) {
    if is_same_place(out.path(), changes.path()) {
      fail Failure.bad_input("the changes would overwrite the sheet")
    }
  }
}

// Neither file has to exist yet, and either path may be a link to one that doesn't.
fn is_same_place(first: Path, second: Path) -> Bool {
  if io.stat(first) is not none or io.stat(second) is not none {
    return io.is_same_file(first, second)
  }

  one = file_details.resolve_link(first)
  other = file_details.resolve_link(second)
  io.is_within(one, other) and io.is_within(other, one)
}

fn save(text: Str, file: cli.File) {
  io.save_or_print(file.path(), add => add(text)) catch e { fail Failure.output_lost(e.unquoted()) }
}

// These are the compiled groups, and any that are too large have been reported.
spec fn was_checked(groups: [Group]) -> Bool {
  (any plan.compile(_) returned compiled { compiled.groups == groups })
    and any report_oversized(checked, _) returned _ { checked == groups }
}

// This is the one update that was worked out, and it was checked for groups that grow too large.
spec fn is_the_update(since: Update?) -> Bool {
  (if since is some(found) {
    any update.between(_, _) returned made { identical(made, found) }
  } else {
    not update.between called
  }) and any report_oversized(_, checked) returned _ { identical(checked, since) }
}

fn run(options: Options) -> u8 {
  // There's one campaign and one plan, and the sheet and the report are both of that plan.
  claim read_campaign.calls.size <= 1 and plan.compile.calls.size <= 1
  claim before plan.compile(groups) {
    any read_campaign(_) returned found { found.groups == groups }
  }

  claim before sheet.to_csv(_, groups, _) { was_checked(groups) }
  claim before report.write(_, shown, is_verbose, since) {
    was_checked(shown.groups)
      and is_verbose == options.verbose
      and is_the_update(since)
      and (since is none) == (options.since is none)
  }

  // So are the changes.
  claim update.between.calls.size <= 1
  claim before update.between(_, groups) {
    any plan.compile(_) returned compiled { compiled.groups == groups }
  }

  claim before Update.to_csv(since, _, groups) { was_checked(groups) and is_the_update(since) }

  claim before save(saved, file) {
    (options.out == file and sheet.to_csv returned saved)
      or (options.changes == file and Update.to_csv returned saved)
  }

  claim before save(_, _) { check_outputs(options) returned _ }
  claim before io.write_stdout(printed) {
    any report.write(_, _, _, _) returned words { words == printed }
  }

  claim if succeeds {
    io.write_stdout returned _ and report_oversized returned result
  }

  var source = read_campaign(options.campaign)
  for typed in options.searches {
    source.samples.push(read_search(typed, edit source.vocabulary))
  }

  uploaded = options.since.map(file => read_live(file, source))
  compiled = plan.compile(source.groups)
  difference = if take uploaded is some(found) {
    some(update.between(found, compiled.groups))
  } else {
    none
  }

  // This comes first, so that it's reported even if the rest of the output is lost.
  exit_code = report_oversized(compiled.groups, difference)
  check_outputs(options) catch io.Error(error) { fail Failure.output_lost(error.unquoted()) }
  if options.out is some(out) {
    save(sheet.to_csv(source.name, compiled.groups, source.vocabulary), out)
  }

  if options.changes is some(file) and difference is some(found) {
    save(found.to_csv(source.name, compiled.groups), file)
  }

  text = report.write(source, compiled, options.verbose, difference)
  io.write_stdout(text) catch e {
    fail Failure.output_lost("the report is incomplete: {e.text()}")
  }

  exit_code
}

fn report_oversized(groups: [Group], since: Update?) -> u8 {
  claim result
    == if any at in 0..groups.size { is_ever_oversized(groups[at], since?.peaks.get(at)) } {
      1
    } else {
      0
    }

  claim every at in 0..groups.size {
    if is_ever_oversized(groups[at], since?.peaks.get(at)) {
      any report_error(_, message) returned _ { message.contains(groups[at].name) }
    }
  }

  names = size_limit.excesses(groups, since?.peaks).map(excess => groups[excess.group].name)
  if names.is_empty() { return 0 }
  message = "over the size limit: {names.join(", ")}"

  // The proof is much slower without these steps.
  prove every at in 0..groups.size {
    if is_ever_oversized(groups[at], since?.peaks.get(at)) { names.has(groups[at].name) }
  }

  prove every name in names { message.contains(name) }
  report_error(1, message)
}

fn report_error(exit_code: u8, message: Str) -> u8 {
  claim result == exit_code and io.report called

  io.report(exit_code, "keywords: {system.unquoted_line(message)}")
}

fn main() -> u8 {
  claim every run(_) returned exit_code { result == exit_code }

  options = cli.read<Options>("keywords") catch e { return cli.report(e) }
  run(options) catch failure {
    match failure {
      :bad_input(message) => report_error(2, message)
      :output_lost(message) => report_error(3, message)
    }
  }
}
