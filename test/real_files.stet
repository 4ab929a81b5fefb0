// Runs the benchmark, which checks what it reads, on enough records to fill the log.

import io
import ../bench/main as bench

const folder: Path = "tmp/real_files"

fn main() {
  io.remove_tree(folder)
  bench.run(folder, 700_000)
  io.remove_tree(folder)
}
