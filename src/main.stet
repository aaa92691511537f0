import cli
import io
import system
import ./job { Job }
import ./job_file { Mistake }
import ./plan { Plan }
import ./report { Report }

// Finds the shortest replacement pole that keeps an overhead line clear on hot and cold days.
// Exits with 0 if a pole is chosen, 1 if none passes, 2 for a mistake in the job or the options,
// and 3 if the output can't be written.
data Options {
  job: cli.FileOrDash,  // the job file, or - for standard input
}

Options is cli.Cli { job as "JOB" }

fn read_job(file: cli.FileOrDash) -> Job {
  bytes = io.reader_or_stdin(file.path()).read_all()
  job_file.parse(bytes.utf8() else fail Mistake { message: "the job isn't UTF-8 text" })
}

fn complain(exit_code: u8, message: Str) -> u8 {
  io.report(exit_code, "sag: {system.unquoted_line(message)}")
}

fn main() -> u8 {
  options = cli.read<Options>("sag") catch e { return cli.report(e) }
  job = read_job(options.job) catch e {
    return match e {
      Mistake(mistake) => complain(2, mistake.describe())
      io.Error(error) => complain(2, "{error}")
    }
  }

  plan = Plan(job)
  io.write_stdout(Report(job, plan).plain_text()) catch e { return complain(3, "{e}") }
  if plan.chosen is none { 1 } else { 0 }
}
