import cli
import io
import system
import ./job { Job }
import ./job_file { Mistake }
import ./plan { Plan }
import ./report { Report }
import ./sheet

// Finds the shortest replacement pole that keeps an overhead line clear on hot and cold days, and
// draws the line's side view as an SVG sheet.
// Exits with 0 if a pole is chosen, 1 if none passes, 2 for a mistake in the job or the options,
// and 3 if the output can't be written.
data Options {
  job: cli.FileOrDash,  // the job file, or - for standard input
  out: cli.File?,       // save to this file instead of printing
  text: Bool,           // make a plain report instead of the sheet
}

Options is cli.Cli { job as "JOB", out as "-o --out FILE" }

fn read_job(file: cli.FileOrDash) -> Job {
  bytes = io.reader_or_stdin(file.path()).read_all()
  job_file.parse(bytes.utf8() else fail Mistake { message: "the job isn't UTF-8 text" })
}

fn refuse_overwriting_job(options: Options) {
  if options.job.path() is some(input)
      and options.out is some(out)
      and io.is_same_file(input, out.path()) {
    fail Mistake { message: "--out is the job file" }
  }
}

fn complain(exit_code: u8, message: Str) -> u8 {
  io.report(exit_code, "sag: {system.unquoted_line(message)}")
}

fn main() -> u8 {
  options = cli.read<Options>("sag") catch e { return cli.report(e) }
  job = {
    refuse_overwriting_job(options)
    read_job(options.job)
  } catch e {
    return match e {
      Mistake(mistake) => complain(2, mistake.describe())
      io.Error(error) => complain(2, "{error}")
    }
  }

  plan = Plan(job)
  report = Report(job, plan)
  output = if options.text { report.plain_text() } else { sheet.draw(job, plan, report) }
  io.save_or_print(options.out?.path(), add => add(output)) catch e { return complain(3, "{e}") }

  is_report_printed = options.text and options.out is none
  if not is_report_printed { io.print_error(report.findings()) }
  if plan.chosen is none { 1 } else { 0 }
}
