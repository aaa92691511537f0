import cli
import io
import system
import ./job { Job }
import ./job_file { Mistake }
import ./paper { Paper }
import ./plan { Plan }
import ./report { Report, counts_heading }
import ./sheet

// Finds the shortest replacement pole that keeps an overhead line clear on hot and cold days, and
// draws the line's side view as an SVG sheet.
// Exits with 0 if a pole is chosen, 1 if none passes, 2 for a mistake in the job or the options,
// and 3 if the output can't be written, or the sheet is too large for the paper.
data Options {
  job: cli.FileOrDash,  // the job file, or - for standard input
  out: cli.File?,       // save to this file instead of printing
  paper: Paper?,        // fit the sheet to one page of A4, A3, A2 or A1, down to half size
  text: Bool,           // make a plain report instead of the sheet
} where paper is none or not text, "--paper is for the sheet, and can't be used with --text"

Options is cli.Cli {
  job as "JOB", out as "-o --out FILE", paper as "--paper SIZE"
}

// Its bytes are kept so that --out can be compared with them.
data JobFile { bytes: List<u8>, job: Job }

fn parse_job(bytes: [u8]) -> Job {
  job_file.parse(bytes.utf8() else fail Mistake { message: "the job isn't UTF-8 text" })
}

fn read_job(source: cli.FileOrDash) -> JobFile {
  bytes = io.reader_or_stdin(source.path()).read_all()
  job = parse_job(bytes)
  JobFile { bytes, job }
}

fn is_job(bytes: [u8]) -> Bool {
  _ = parse_job(bytes) catch _ { return false }
  true
}

// Returns what saving to this path would replace. A pipe or a terminal has nothing to lose.
fn saved_contents(path: Path) -> List<u8>? {
  claim if succeeds {
    match result {
      some(contents) => any io.read(from, _) returned held { from == path and held == contents }
      none => any io.stat(of) returned found { of == path and found?.kind != :file }
    }
  }

  existing = try io.stat(path)
  if existing.kind is :file { io.read(path) } else { none }
}

spec fn is_expendable(saved: List<u8>?) -> Bool {
  contents = saved else return true
  contents.size == 0 or contents.contains("Read from the job:")
}

// Saving may replace only an empty file, or an earlier sheet or report, which is known by its
// words. Returns why a file with these contents has to be kept, or none if it may go.
//
// The two checks for a job come first, since a job may quote those words in a comment. They go by
// what the file holds, since a job that comes through a pipe can't be traced to its file. The first
// allows for a script that has read a heading off the file, and the second finds any other job.
fn reason_to_keep(contents: [u8], job_bytes: [u8]) -> Text? {
  if contents.ends_with(job_bytes) { return "--out is the job file" }
  if is_job(contents) { return "--out is a job file" }
  if contents.is_empty() or contents.contains(counts_heading) { return none }
  "--out is not an earlier sheet or report"
}

fn complain(exit_code: u8, message: Str) -> u8 {
  io.report(exit_code, "sag: {system.unquoted_line(message)}")
}

fn deliver(output: Str, out: cli.File?) { io.save_or_print(out?.path(), add => add(output)) }

fn main() -> u8 {
  // There's one plan, for the job that was read, and the report and the sheet are made from it.
  claim Plan.new.calls.size <= 1 and Report.new.calls.size <= 1
  claim before Plan.new(job) {
    any read_job(_) returned read_in { identical(job, read_in.job) }
  }

  claim before Report.new(job, plan) {
    any Plan.new(planned) returned made { identical(job, planned) and identical(plan, made) }
  }

  claim before sheet.draw(job, plan, report, _) {
    any Report.new(reported, planned) returned made {
      identical(job, reported) and identical(plan, planned) and identical(report, made)
    }
  }

  claim before sheet.draw(_, _, _, paper) {
    any cli.read<Options>(_) returned given { paper == given.paper }
  }

  claim before Report.plain_text(report) {
    any Report.new(_, _) returned made { identical(report, made) }
  }

  claim before deliver(output, _) {
    sheet.draw returned output or Report.plain_text returned output
  }

  // The output only goes to a path that was looked at first, and had nothing of the crew's to lose.
  claim never uses files except [files.read, io.save_or_print]
  claim before io.save_or_print(out, _) {
    if out is some(target) {
      any saved_contents(path) returned saved { path == target and is_expendable(saved) }
    }
  }

  // Once there's a plan, the exit code says whether a pole was chosen, unless the output was lost.
  claim every Plan.new(_) returned plan {
    result
      == if deliver returned _ {
        if plan.chosen is none { 1 } else { 0 }
      } else {
        3
      }
  }

  // Without one, it's only 0 or 1 if the options asked for help.
  claim Plan.new called or cli.report called or result >= 2

  options = cli.read<Options>("sag") catch e { return cli.report(e) }
  JobFile { bytes, job } = read_job(options.job) catch e {
    return match e {
      Mistake(mistake) => complain(2, mistake.describe())
      io.Error(error) => complain(2, "{error}")
    }
  }

  if options.out is some(out) {
    saved = saved_contents(out.path()) catch e { return complain(3, "{e}") }
    if saved is some(contents) and reason_to_keep(contents, bytes) is some(reason) {
      return complain(2, reason)
    }
  }

  plan = Plan(job)
  report = Report(job, plan)
  output = if options.text {
    report.plain_text()
  } else {
    sheet.draw(job, plan, report, options.paper) catch e { return complain(3, e.describe()) }
  }

  deliver(output, options.out) catch e { return complain(3, "{e}") }

  is_report_printed = options.text and options.out is none
  if not is_report_printed { io.print_error(report.findings()) }
  if plan.chosen is none { 1 } else { 0 }
}
