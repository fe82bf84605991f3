// The command line, reading the survey, and the exit codes.
import cli
import io
import ./chart { Chart }
import ./crowding { find_conflicts }
import ./report
import ./rounding { Step }
import ./spacing { Band, Distance, Spacing }
import ./survey { Survey }

const bad_survey_code: u8 = 1
const unreadable_code: u8 = 2
const lost_output_code: u8 = 3

// Thins a depth survey to the soundings that a chart can show, and prints them as CSV.
// The survey has a line of x,y,depth for each sounding, in whole numbers, with depth positive down.
data Options {
  file: cli.FileOrDash?,  // the survey, or standard input if there's none
  spacing: Distance,      // omit soundings within this distance of a selected one
  bands: List<Band>,      // use another spacing from this depth down
  step: Step = 1,         // round printed depths down to a multiple of this
} where has_distinct_depths(bands), "two bands start at the same depth"

Options is cli.Cli {
  file as "FILE",
  spacing as "-s --spacing DISTANCE",
  bands as "-b --band DEPTH:DISTANCE",
  step as "-r --round STEP"
}

fn has_distinct_depths(bands: [Band]) -> Bool {
  Set.of(bands.map(band => band.from)).size == bands.size
}

fn read_survey(path: Path?) -> Survey {
  var survey = Survey()
  io.reader_or_stdin(path).each_line(line => survey.add_line(line))
  survey
}

fn main() -> u8 {
  options = cli.read<Options>("soundings", reject_repeats: true) catch e { return cli.report(e) }
  survey = read_survey(options.file?.path()) catch e {
    code = if e is io.Error(_) { unreadable_code } else { bad_survey_code }
    return io.report(code, "soundings: {e}")
  }

  spacing = Spacing { base: options.spacing, bands: options.bands }
  chart = Chart(survey.soundings, spacing)
  conflicts = find_conflicts(chart, spacing)
  report.print_table(chart, conflicts, spacing, options.step) catch e {
    return io.report(lost_output_code, "soundings: the output is incomplete: {e}")
  }

  io.report(0, "soundings: {report.summary(chart, conflicts)}")
}
