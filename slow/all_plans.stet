// Checks the plan of every morning in the benchmark, which takes about two minutes.

import ../test/full_plan { is_right }
import ../test/helpers/workloads { Job }

fn main() -> u8 {
  if Job.all.all(is_right) { 0 } else { 1 }
}
