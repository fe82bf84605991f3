// The command line, and all of the program's input and output.
import cli
import io
import ./survey { Survey }

// Reads a depth survey, which has a line of x,y,depth for each sounding.
data Options {
  file: cli.FileOrDash?,  // the survey, or standard input if there's none
}

Options is cli.Cli { file as "FILE" }

fn read_survey(path: Path?) -> Survey {
  var survey = Survey()
  io.reader_or_stdin(path).each_line(line => survey.add_line(line))
  survey
}

fn main() -> u8 {
  options = cli.read<Options>("soundings") catch e { return cli.report(e) }
  survey = read_survey(options.file?.path()) catch e {
    return io.report(if e is io.Error(_) { 2 } else { 1 }, "soundings: {e}")
  }

  io.report(0, "soundings: {survey.soundings.size} read")
}
