// Times the store on real files, and checks every record. Give it an empty folder and a number of
// records.

import flushstore { Store, Transaction }
import grants
import random
import flushstore/device { Device }
import flushstore/folder { Folder }

const batch_size = 1000
const single_commits = 5000

// This many records nearly fill the log.
const most_waiting = 500_000

// The keys are scattered, which is the worst order for a checkpoint.
fn key_of(number: Int) -> [u8; 8] { (u64(number) *% 0x9e37_79b9_7f4a_7c15).be_bytes() }

fn value_of(number: Int) -> [u8; 100] { [u8(number % 256); 100] }

fn commit_range(edit store: Store, from: Int, to: Int) {
  var transaction = Transaction()
  for number in from..to { transaction.put(key_of(number), value_of(number)) }
  if store.commit(transaction) is not :committed { panic("the disk has failed") }
}

fn report(job: Str, count: Int, start: MonotonicTime) {
  elapsed = Clock.monotonic() - start
  micros_each = elapsed.float_seconds() * 1e6 / F64(count)
  Console.print("{job}: {count} in {elapsed.ms()} ms, {micros_each.to_fixed(2)} us each")
}

// Lists twenty records from each of some scattered keys.
fn time_listings(store: Store, job: Str, count: Int, listings: Int) {
  start = Clock.monotonic()
  var rng = random.new(2)
  for _ in 0..listings {
    number = rng.below(count)
    first = store.list(key_of(number), limit: 20).first() else panic("record {number} is missing")
    if first.key != key_of(number) or first.value != value_of(number) {
      panic("record {number} is wrong")
    }
  }

  report(job, listings, start)
}

pub fn run(path: Path, count: Int) {
  with Device = Folder.open(grants.writable(path)) {
    var store = Store.open(), start = Clock.monotonic()
    for from in 0..count by batch_size {
      commit_range(edit store, from, min(from + batch_size, count))
    }

    store.checkpoint()
    report("records loaded", count, start)

    start = Clock.monotonic()
    for number in 0..single_commits { commit_range(edit store, number % count, number % count + 1) }
    report("commits of one record", single_commits, start)

    start = Clock.monotonic()
    store = Store.open()
    report("recoveries", 1, start)

    start = Clock.monotonic()
    var rng = random.new(1)
    for _ in 0..count {
      number = rng.below(count)
      if store.get(key_of(number)) != copy value_of(number)[..] {
        panic("record {number} is wrong")
      }
    }

    report("random reads", count, start)

    start = Clock.monotonic()
    var seen = 0
    store.each((_, _) => { seen += 1 })
    if seen != count { panic("found {seen} records") }
    report("records visited", count, start)

    time_listings(store, "listings after those commits", count, 1000)
    store.checkpoint()
    time_listings(store, "listings after a checkpoint", count, 1000)

    waiting = min(count, most_waiting)
    for from in 0..waiting by batch_size {
      commit_range(edit store, from, min(from + batch_size, waiting))
    }

    time_listings(store, "listings with {waiting} changes waiting", count, 100)
  }
}

fn main() -> u8 {
  if Env.args() is [path, number] and number.to_int() is some(count) and count > 0 {
    run("{path}", count)
    return 0
  }

  Log.line("usage: bench FOLDER RECORDS")
  2
}
