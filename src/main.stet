// adjust [--a-posteriori] [FILE]
//
// Reads a survey network, adjusts it, and prints the report. Only this module uses ports.
import cli
import io
import system
import ./adjustment
import ./network { Network }
import ./network_file
import ./report
import ./second_place

// Every measurement of the network that's adjusted has an uncertainty from 1e-9 to 1e9.
claim before adjustment.adjust(survey) { survey.has_sigmas_in_range() }

// Apart from --help, nothing goes to standard output unless the network was adjusted.
claim before io.write_stdout(_) { adjustment.adjust returned _ }
claim never uses Stdout except [io.write_stdout, cli.read, cli.report]

// What goes there is the report of the network that was read, and of that network's adjustment,
// with the uncertainties that the command line asked for.
claim before io.write_stdout(printed) {
  last cli.read<Options> returned options
    and last read_network returned survey
    and any adjustment.adjust(given) returned adjusted {
      identical(given, survey)
        and printed
          == report.text(
            survey,
            adjusted,
            second_place.find_all(survey, adjusted),
            options.is_a_posteriori,
          ).bytes
    }
}

// Finds the best-fitting coordinates for survey points, from distances, bearings and sets of
// directions on an ellipsoid.
//
// The network comes from FILE, or from standard input. Its lines are:
//   ellipsoid SEMI_MAJOR_AXIS FLATTENING        as in 6378137 1/298.257223563
//   point NAME LATITUDE LONGITUDE [fixed]       in degrees or D:M:S
//   distance FROM TO VALUE UNCERTAINTY          both in meters
//   bearing FROM TO VALUE UNCERTAINTY           in degrees or D:M:S, then arcseconds
//   direction FROM TO VALUE UNCERTAINTY [SET]   like a bearing, but from its set's zero
//
// Directions with the same FROM and SET make one set, whose zero is fitted too.
//
// If the chi-square test fails, the points' and zeros' uncertainties are given as if the stated
// ones had been multiplied by the unit error.
data Options {
  file: cli.FileOrDash?,

  // do that even if the test passes, but never by less than 1
  is_a_posteriori: Bool,
}

Options is cli.Cli { file as "FILE", is_a_posteriori as "--a-posteriori" }

table Outcome | exit_code: u8 {
  adjusted    | 0
  refused     | 1
  bad_input   | 2
  output_lost | 3
  poor_fit    | 4
}

// Ends a run early. The message may have several lines.
data Stop { outcome: Outcome, message: Text }

fn read_text(file: cli.FileOrDash?) -> Text {
  bytes = io.reader_or_stdin(file?.path()).read_all() catch e {
    fail Stop { outcome: :bad_input, message: "{e}" }
  }

  bytes.into_text() else fail Stop { outcome: :bad_input, message: "the input isn't UTF-8 text" }
}

fn read_network(file: cli.FileOrDash?) -> Network {
  text = read_text(file)
  network_file.parse(text) catch mistake {
    place: Text = if mistake.line_number is some(number) { "line {number}: " } else { "" }
    fail Stop { outcome: :bad_input, message: "{place}{system.unquoted_line(mistake.message)}" }
  }
}

fn run(options: Options) -> Outcome {
  survey = read_network(options.file)
  adjusted = adjustment.adjust(survey) catch refusal {
    fail Stop { outcome: :refused, message: "refused: {refusal.explain(survey).join("\n  ")}" }
  }

  second_places = second_place.find_all(survey, adjusted)
  io.write_stdout(report.text(survey, adjusted, second_places, options.is_a_posteriori)) catch e {
    fail Stop { outcome: :output_lost, message: "the report is incomplete: {e}" }
  }

  has_failed = adjusted.agreement.verdict() is :failed
  if has_failed { warn(report.warning(survey, adjusted)) }
  if not second_places.is_empty() { warn(report.second_place_warning(survey, second_places)) }
  if has_failed { :poor_fit } else { :adjusted }
}

fn warn(lines: [Text]) { io.print_error("adjust: warning: {lines.join("\n  ")}") }

fn main() -> u8 {
  // A refusal always ends with exit code 1, and its explanation on standard error.
  claim after adjustment.adjust(survey) failed refusal {
    result == 1 and any io.print_error(message) returned _ {
      message == "adjust: refused: {refusal.explain(survey).join("\n  ")}"
    }
  }

  // After an adjustment, exit code 0 means that the report was written and the test didn't fail.
  claim after adjustment.adjust(_) returned adjusted {
    result != 0 or (adjusted.agreement.verdict() is not :failed and io.write_stdout returned _)
  }

  // Once the report is written, the exit code goes by the test alone, whatever the options.
  claim after adjustment.adjust(_) returned adjusted {
    if io.write_stdout returned _ {
      result == if adjusted.agreement.verdict() is :failed { 4 } else { 0 }
    }
  }

  options = cli.read<Options>("adjust") catch e { return cli.report(e) }
  outcome = run(options) catch stop {
    io.print_error("adjust: {stop.message}")
    stop.outcome
  }

  outcome.exit_code
}
