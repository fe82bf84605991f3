// The command line, reading the survey, and the exit codes.
import cli
import io
import ./chart { Chart }
import ./crowding { find_conflicts }
import ./report
import ./rounding { Step }
import ./spacing { Band, Distance, Spacing }
import ./survey { Survey }

const bad_survey_code: u8 = 1
const unreadable_code: u8 = 2
const lost_output_code: u8 = 3

// Thins a depth survey to the soundings that a chart can show, and prints them as CSV.
// The survey has a line of x,y,depth for each sounding, in whole numbers, with depth positive down.
data Options {
  file: cli.FileOrDash?,  // the survey, or standard input if there's none
  spacing: Distance,      // omit soundings within this distance of a selected one
  bands: List<Band>,      // use another spacing from this depth down
  step: Step = 1,         // round printed depths toward shallower water, to a multiple of this
} where has_distinct_depths(bands), "two bands start at the same depth"

Options is cli.Cli {
  file as "FILE",
  spacing as "-s --spacing DISTANCE",
  bands as "-b --band DEPTH:DISTANCE",
  step as "-r --round STEP"
}

fn has_distinct_depths(bands: [Band]) -> Bool {
  Set.of(bands.map(band => band.from)).size == bands.size
}

fn read_survey(path: Path?) -> Survey {
  claim if succeeds { Survey.add_line never failed }

  var survey = Survey()
  io.reader_or_stdin(path).each_line(line => survey.add_line(line))
  survey
}

fn main() -> u8 {
  // What's printed is the chart of the survey that was read, by the options that were given.
  claim before report.print_table(chart, conflicts, spacing, _) {
    any read_survey(_) returned survey {
      chart == Chart(survey.soundings, spacing) and conflicts == find_conflicts(chart, spacing)
    }
  }

  claim before report.print_table(_, _, spacing, step) {
    any cli.read<Options>(_, _, _, _, _) returned options {
      spacing.base == options.spacing and spacing.bands == options.bands and step == options.step
    }
  }

  claim report.print_table.calls.size <= 1
  claim if result == 0 { report.print_table returned _ or cli.report called }
  claim never uses Stdout except [report.print_table, cli.read, cli.report]

  options = cli.read<Options>("soundings", reject_repeats: true) catch e { return cli.report(e) }
  survey = read_survey(options.file?.path()) catch e {
    code = if e is io.Error(_) { unreadable_code } else { bad_survey_code }
    return io.report(code, "soundings: {e}")
  }

  spacing = Spacing { base: options.spacing, bands: options.bands }
  chart = Chart(survey.soundings, spacing)
  conflicts = find_conflicts(chart, spacing)
  report.print_table(chart, conflicts, spacing, options.step) catch e {
    return io.report(lost_output_code, "soundings: the output is incomplete: {e}")
  }

  io.report(0, "soundings: {report.summary(chart, conflicts)}")
}
