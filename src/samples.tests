// Workloads for tests.
import ./parser
import ./workloads { Workload }

// Semicolons stand for line breaks.
pub fn parse(lines: Str) -> Workload {
  parser.parse(lines.replace(";", "\n")) catch e { panic("line {e.line else 0}: {e.message}") }
}
