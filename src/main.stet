// The command line, reading the survey, and the exit codes.
import cli
import io
import system
import ./chart { Chart, Style }
import ./crowding { find_conflicts }
import ./report
import ./rounding { Step }
import ./sounding { Line, Sounding, is_in_line_order }
import ./spacing { Band, Distance, Spacing }
import ./survey { CutOff, Survey }

const bad_survey_code: u8 = 1
const unreadable_code: u8 = 2
const wrong_option_code: u8 = 2
const lost_output_code: u8 = 3

const byte_order_mark = "\u{feff}"

// Thins a depth survey to the soundings that a chart can show, and prints them as CSV.
// The survey has a line of x,y,depth for each sounding, in whole numbers, with depth positive down.
data Options {
  file: cli.FileOrDash?,  // the survey, or standard input if there's none
  spacing: Distance,  // omit soundings within this distance of a selected one
  bands: List<Band>,  // use another spacing from this depth down
  step: Step = 1,  // round printed depths toward shallower water, to a multiple of this
  lean: Bool,  // restore only the hazards that it takes to show each shoal
  keep: List<Line>,  // print the sounding on this line of the survey, even if it would be omitted
} where has_distinct_depths(bands), "two bands start at the same depth"

Options is cli.Cli {
  file as "FILE",
  spacing as "-s --spacing DISTANCE",
  bands as "-b --band DEPTH:DISTANCE",
  step as "-r --round STEP",
  lean as "-l --lean",
  keep as "-k --keep LINE"
}

fn has_distinct_depths(bands: [Band]) -> Bool {
  Set.of(bands.map(band => band.from)).size == bands.size
}

spec fn is_whole(contents: [u8]) -> Bool { contents.is_empty() or contents.last() == '\n' }

// This splits the lines itself, since `each_line` doesn't say whether the last one had an ending.
fn read_survey(take input: io.Reader) -> Survey {
  proved require input.position() == 0 and input.end == system.no_limit
  claim if succeeds { Survey.add_line never failed }

  // A survey is never accepted if its last line has no ending.
  claim every contents: List<u8> {
    if succeeds and io.holds(input.name, contents) { is_whole(contents) }
  }

  claim never uses files except [files.read]

  var survey = Survey(), line = List<u8>()
  while input.fill(1) > 0 {
    invariant input.name == (old input).name and input.end == system.no_limit
    invariant every contents: List<u8> {
      if io.holds(input.name, contents) {
        input.position() <= contents.size
          and line.is_empty() == is_whole(contents[..input.position()])
      }
    }

    (piece, rest) = input.buffered().cut('\n')
    line.extend(piece)
    if rest is none {
      input.skip(piece.size)
    } else {
      input.skip(piece.size + 1)
      add_without_byte_order_mark(line, edit survey)
      line.clear()
    }
  }

  if line.is_empty() { return survey }

  // If the last line can't be read, that's reported instead.
  add_without_byte_order_mark(line, edit survey)
  fail CutOff { line: survey.line_count }
}

// Some editors start a file with a byte-order mark. It's dropped there, but not from a later line.
fn add_without_byte_order_mark(line: [u8], edit survey: Survey) {
  survey.add_line(
    if survey.line_count == 0 { line.strip_prefix(byte_order_mark) else line } else { line }
  )
}

spec fn prints_each_request_once(chart: Chart, survey: [Sounding]) -> Bool {
  opaque

  every line in chart.requested {
    any sounding in survey { sounding.line == line and chart.times_printed(sounding) == 1 }
  }
}

proof fn each_line_is_printed_once(chart: Chart, survey: [Sounding]) {
  require is_in_line_order(survey)
  require every line in chart.requested {
    any sounding in survey { sounding.line == line }
  }

  require every sounding in survey {
    if chart.requested.has(sounding.line) {
      chart.times_printed(sounding) == survey.count_of(sounding)
    }
  }

  claim prints_each_request_once(chart, survey)
}

fn main() -> u8 {
  // What's printed is the chart of the survey that was read, by the options that were given.
  claim before report.print_table(chart, conflicts, spacing, _) {
    any read_survey(_) returned survey {
      chart == Chart(survey.soundings, spacing, chart.style, chart.requested)
        and conflicts == find_conflicts(chart, spacing)
    }
  }

  claim before report.print_table(chart, _, spacing, step) {
    any cli.read<Options>(_, _, _, _, _) returned options {
      spacing.base == options.spacing
        and is_permutation(spacing.bands, options.bands)
        and step == options.step
        and chart.style == if options.lean { :lean(step) } else { :full }
        and chart.requested == options.keep
    }
  }

  // Each sounding that --keep names is on the chart exactly once.
  claim before report.print_table(chart, _, _, _) {
    any read_survey(_) returned survey { prints_each_request_once(chart, survey.soundings) }
  }

  claim report.print_table.calls.size <= 1
  claim if result == 0 { report.print_table returned _ or cli.report called }
  claim never uses Stdout except [report.print_table, cli.read, cli.report]

  options = cli.read<Options>("soundings", reject_repeats: true) catch e { return cli.report(e) }
  survey = read_survey(io.reader_or_stdin(options.file?.path())) catch e {
    code = if e is io.Error(_) { unreadable_code } else { bad_survey_code }
    return io.report(code, "soundings: {e}")
  }

  if survey.first_without_sounding(options.keep) is some(line) {
    return io.report(wrong_option_code, "soundings: line {line} has no sounding to keep")
  }

  spacing = Spacing { base: options.spacing, bands: options.bands.sorted_by(band => band.from) }
  style: Style = if options.lean { :lean(options.step) } else { :full }
  chart = Chart(survey.soundings, spacing, style, options.keep)
  proof each_line_is_printed_once(chart, survey.soundings)
  conflicts = find_conflicts(chart, spacing)
  report.print_table(chart, conflicts, spacing, options.step) catch e {
    return io.report(lost_output_code, "soundings: the output is incomplete: {e}")
  }

  if survey.is_mostly_negative() {
    Log.line("soundings: most depths are negative, but depth is positive down")
  }

  io.report(0, "soundings: {report.summary(chart, conflicts)}")
}
