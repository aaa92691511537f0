import cli
import io
import system
import ./job { Job }
import ./job_file { Mistake }
import ./plan { Plan }
import ./report { Report }
import ./sheet

// Finds the shortest replacement pole that keeps an overhead line clear on hot and cold days, and
// draws the line's side view as an SVG sheet.
// Exits with 0 if a pole is chosen, 1 if none passes, 2 for a mistake in the job or the options,
// and 3 if the output can't be written.
data Options {
  job: cli.FileOrDash,  // the job file, or - for standard input
  out: cli.File?,       // save to this file instead of printing
  text: Bool,           // make a plain report instead of the sheet
}

Options is cli.Cli { job as "JOB", out as "-o --out FILE" }

type BadOutput { error: io.Error }

fn refuse_overwriting(job: io.Stat?, out: cli.File?) {
  file = out else return
  existing = io.stat(file.path()) catch error { fail BadOutput { error } }
  if job is some(input) and existing is some(output) and input.is_same_file(output) {
    fail Mistake { message: "--out is the job file" }
  }
}

fn job_bytes(options: Options) -> List<u8> {
  if options.job.path() is some(path) {
    refuse_overwriting(io.stat(path), options.out)
    return io.reader(path).read_all()
  }

  // Standard input is the job file itself after `< file`.
  file = io.open_stdin() else return io.read_stdin()
  refuse_overwriting(file.stat(), options.out)
  file.read_all()
}

fn read_job(options: Options) -> Job {
  bytes = job_bytes(options)
  job_file.parse(bytes.utf8() else fail Mistake { message: "the job isn't UTF-8 text" })
}

fn complain(exit_code: u8, message: Str) -> u8 {
  io.report(exit_code, "sag: {system.unquoted_line(message)}")
}

fn main() -> u8 {
  options = cli.read<Options>("sag") catch e { return cli.report(e) }
  job = read_job(options) catch e {
    return match e {
      Mistake(mistake) => complain(2, mistake.describe())
      io.Error(error) => complain(2, "{error}")
      BadOutput(output) => complain(3, "{output.error}")
    }
  }

  plan = Plan(job)
  report = Report(job, plan)
  output = if options.text { report.plain_text() } else { sheet.draw(job, plan, report) }
  io.save_or_print(options.out?.path(), add => add(output)) catch e { return complain(3, "{e}") }

  is_report_printed = options.text and options.out is none
  if not is_report_printed { io.print_error(report.findings()) }
  if plan.chosen is none { 1 } else { 0 }
}
