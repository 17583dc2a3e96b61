import cli
import io
import ./bundle { Bundle, SurveyId, are_all_received, has_any_intact }
import ./compare { Comparison, compare }
import ./edition { Edition }
import ./input { read_editions, read_inboxes }
import ./joining { Joiner }
import ./reports/comparisons { comparisons }
import ./reports/long_table { long_table }
import ./reports/rates { rates }
import ./reports/requests { requests }
import ./reports/visits { visits }
import ./reports/wide_table { wide_table }
import ./selection { Judged, Selection, counted }
import ./sheet { Sheet }
import ./survey { Survey }
import ./warnings { warn, warn_left_out, warn_of_unplaced }

// No part is joined unless its message was checked.
claim never uses Joiner.add_intact except [joining.add_message]

// Decodes water point surveys from text messages. An inbox is a CSV file with the columns sender
// and text, and may have the column received. Each command prints CSV.
type Command =
  | table(inboxes: Inboxes, Options, Selection, Layout)  // list every answer
  | rates(inboxes: Inboxes, Options, Selection)  // sum up each question
  | visits(inboxes: Inboxes, Options, Selection)  // list each survey, and whether it's counted
  | compare(inboxes: Inboxes, Options)  // check complete surveys against the old unpacker
  | resend(inboxes: Inboxes)  // list the parts to request again

type Inboxes = List<cli.File> where it.size > 0

data Options {
  editions: cli.File,  // the folder that has a JSON file for each edition
}

data Layout {
  wide: Bool,  // print a row for each survey, with a column for each question outside any group
}

Command is cli.Cli
Options is cli.Cli { editions as "-e --editions FOLDER" }
Layout is cli.Cli

// `needs_attention` means that a survey couldn't be decoded, or didn't pass the comparison.
data Outcome { output: Sheet, needs_attention: Bool }

data Decoded { surveys: List<Survey>, has_left_out: Bool }

spec fn survey_of(bundle: Bundle, editions: [Edition]) -> Survey? {
  if has_any_intact(bundle.slots) and survey.decode(bundle, editions) returns decoded {
    decoded
  } else {
    none
  }
}

fn decode_all(bundles: [Bundle], editions: [Edition]) -> Decoded {
  // Each survey that has arrived is reported on once, or else the exit code says so.
  claim result.surveys == bundles.filter_map(bundle => survey_of(bundle, editions))
  claim result.has_left_out == any bundle in bundles {
    has_any_intact(bundle.slots) and survey_of(bundle, editions) is none
  }

  claim every each in result.surveys { editions.has(each.edition) }

  var surveys = List<Survey>(), has_left_out = false
  for bundle in bundles {
    if not bundle.has_arrived() { continue }
    decoded = survey.decode(bundle, editions) catch e {
      warn_left_out(bundle.id, "{e}")
      has_left_out = true
      continue
    }

    surveys.push(decoded)
  }

  Decoded { surveys, has_left_out }
}

// Decodes every survey that has arrived, whole or in part, and reports on those that it could.
fn report_on(
  inboxes: [cli.File],
  options: Options,
  selection: Selection,
  report: fn(take List<Judged>) -> Sheet,
) -> Outcome {
  editions = read_editions(options.editions)
  Decoded { surveys, has_left_out } = decode_all(read_inboxes(inboxes), editions)
  judged = selection.judge(surveys)
  warn_of_unplaced(judged)
  Outcome { output: report(judged), needs_attention: has_left_out }
}

data Compared { comparisons: List<(SurveyId, Comparison)>, needs_attention: Bool }

spec fn can_compare(bundle: Bundle, editions: [Edition]) -> Bool {
  are_all_received(bundle.slots) and any each in editions { each.number == bundle.id.label.edition }
}

fn compare_complete_surveys(bundles: [Bundle], editions: [Edition]) -> Compared {
  // Each complete survey whose edition is known has its verdict, whatever became of the others.
  claim result.comparisons.map(each => each.0)
    == bundles.filter(bundle => can_compare(bundle, editions)).map(bundle => bundle.id)

  // Nothing needs attention only if every complete survey was compared, and passed.
  claim if not result.needs_attention {
    result.comparisons.map(each => each.0)
        == bundles.filter(bundle => are_all_received(bundle.slots)).map(bundle => bundle.id)
      and every (_, comparison) in result.comparisons {
        comparison.agreement is :same and comparison.repacks == true
      }
  }

  claim every (id, comparison) in result.comparisons {
    any compare(bundle, _) returned found { bundle.id == id and found == comparison }
  }

  var verdicts = List<(SurveyId, Comparison)>(), needs_attention = false
  for bundle in bundles {
    if not bundle.is_complete() { continue }
    comparison = compare(bundle, editions) catch e {
      warn_left_out(bundle.id, "{e}")
      needs_attention = true
      continue
    }

    if not comparison.is_clean() { needs_attention = true }
    verdicts.push((bundle.id, comparison))
  }

  Compared { comparisons: verdicts, needs_attention }
}

// Runs `compare`, from its files to its report.
fn run_compare(inboxes: [cli.File], options: Options) -> Outcome {
  editions = read_editions(options.editions)
  compared = compare_complete_surveys(read_inboxes(inboxes), editions)
  Outcome { output: comparisons(compared.comparisons), needs_attention: compared.needs_attention }
}

fn run(command: Command) -> Outcome {
  match command {
    :table(inboxes, options, selection, layout) if layout.wide =>
      report_on(inboxes, options, selection, judged => wide_table(counted(judged)))
    :table(inboxes, options, selection, _) =>
      report_on(inboxes, options, selection, judged => long_table(counted(judged)))
    :rates(inboxes, options, selection) =>
      report_on(inboxes, options, selection, judged => rates(counted(judged)))
    :visits(inboxes, options, selection) =>
      report_on(inboxes, options, selection, judged => visits(judged))
    :compare(inboxes, options) => run_compare(inboxes, options)
    :resend(inboxes) => Outcome { output: requests(read_inboxes(inboxes)), needs_attention: false }
  }
}

fn main() -> u8 {
  command = cli.read<Command>("wellsurvey") catch e { return cli.report(e) }
  var outcome = run(command) catch e {
    warn(e.message)
    return 2
  }

  text = outcome.output.take_text()
  io.with_stdout(add => add(text)) catch e {
    return io.report(3, "wellsurvey: output was lost: {e}")
  }

  if outcome.needs_attention { 1 } else { 0 }
}
