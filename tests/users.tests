// A user who makes calls on a store in a folder, and remembers what the store has said.

import flushstore { Error, Store, TransactionId }
import system { FakeDisk }
import ../device { Device }
import ../harness/common { folder, manual, put }
import ./helpers { records_in }

with Fs, Disk, FileInfo, FileControl = FakeDisk.new()

pub type Step = commit | commit_with_bad_flush | checkpoint | recover | reopen | read

// Each commit puts a new key that starts with `name`. Its value is the key, padded to `value_size`.
pub data User {
  name: Text,
  value_size: Size = 0,
  records: Map<Text, Text> = Map(),
  unknown: Map<Text, TransactionId> = Map(),

  // The unknown commits that came before an open, which may have found them.
  maybe_shown: Set<Text> = Set(),
  commits: Int = 0,
}

// It fails as the store's call does, or with the cause of a commit that failed.
pub fn User.take_step(edit self, edit store: Store, step: Step) fails Error {
  match step {
    :commit => @commit(edit store)
    :commit_with_bad_flush => @commit(edit store, failing_flushes: 1)
    :checkpoint => store.checkpoint()
    :recover => store.recover()
    :reopen => {
      store = Store.open(manual)
      @maybe_shown = Set.of(@unknown.keys())
    }
    :read => {
      found = records_in(store)
      expect found.filter((key, _) => not @maybe_shown.has(key)) == @records
    }
  }
}

pub fn User.commit(edit self, edit store: Store, failing_flushes: Size = 0) fails Error {
  @commits += 1
  key = "{@name}{@commits}"

  // A test may stand in for Disk, but FileInfo is always the fake disk itself.
  FileInfo.failing_syncs = failing_flushes
  outcome = put(edit store, key, key.pad_end(@value_size))
  FileInfo.failing_syncs = 0
  match outcome {
    :committed => @records[key] = key.pad_end(@value_size)
    :failed(cause) => fail cause
    :unknown(id) => @unknown[key] = id
  }
}

// Returns what a store has to hold, going by how it settles the unknown commits.
pub fn User.records_for(self, store: Store) -> Map<Text, Text> {
  var records = @records
  for key, id in @unknown {
    if store.settle(id) is :committed { records[key] = key.pad_end(@value_size) }
  }

  records
}

// The store at this path opens writable, with just what the user was told.
pub fn User.check_store(self, path: Path) {
  with Device = folder(path) {
    store = Store.open(manual)
    expect store.read_only_cause is none and records_in(store) == @records_for(store)
  }
}
