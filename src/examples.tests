// The jobs in examples/, and ways to report on a job's text.
import ./job_file
import ./plan { Plan }
import ./report { Report }

pub const mill_road: Str = embed "../examples/mill-road.txt"
pub const mill_road_phone: Str = embed "../examples/mill-road-phone.txt"

pub fn report_for(text: Str) -> Report {
  job = job_file.parse(text)
  Report(job, Plan(job))
}

pub fn report_after(from: Str, to: Str) -> Report { report_for(mill_road.replace(from, to)) }
