// The program that test/real_faults.sh runs on real files, while it makes their system calls fail.

import flushstore { Error, Options, Store, TransactionId }
import io
import flushstore/device { Device }
import ./common { folder, put }

// A checkpoint follows every second commit.
const options = Options { checkpoint_after: 16_384 }

fn value_of(key: Str) -> Text { key.pad_end(5000) }

// Prints a line for each commit, with its key, its outcome and any id that has to be settled.
fn commit_some(prefix: Str) {
  var store = Store.open(options) catch Error.disk(_) { return }
  for number in 0..5 {
    key = "{prefix}{number}"
    Console.print(match put(edit store, key, value_of(key)) {
      :committed => "{key} committed"
      :failed(_) => "{key} failed"
      :unknown(id) => "{key} unknown {id.epoch} {id.number}"
    })
  }
}

// Compares the store with the lines that `commit_some` printed.
fn check_outcomes(told: Str) {
  store = Store.open(options)
  for line in told.lines() {
    words = line.words().list()
    verdict = match words {
      [_, "unknown", epoch, number] => {
        store.settle(TransactionId { epoch: size_in(epoch), number: size_in(number) }).name
      }
      else => words[1]
    }

    expected: Text? = match verdict {
      "committed" => value_of(words[0])
      "failed" => none
      else => panic("{line}: it isn't settled")
    }

    if store.get(words[0])?.utf8_lossy() != expected { panic("{line}: the record disagrees") }
  }
}

fn size_in(word: Str) -> Size { Size(word.to_int() else panic("{word} isn't a number")) }

fn main() {
  [path, job] = Env.args() else panic("usage: workload FOLDER (check | PREFIX)")
  with Device = folder("{path}") {
    if job == "check" { check_outcomes(io.read_stdin().utf8_lossy()) } else { commit_some("{job}") }
  }
}
