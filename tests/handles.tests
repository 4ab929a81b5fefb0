// The process runs out of file handles, on std's fake disk.

import file_details
import flushstore { Error, Store }
import io
import system { At, Disk, FakeDisk, FileAccess, Fs, OpenFile, OpenMode }
import ../device { Device, OldDevice, ThisDevice }
import ../harness/common { folder, manual, put, salvage_to }
import ./users { Step, User }

// Stands between a store and the disk, and refuses calls that take a handle.
type Handles {
  // Following a symbolic link takes a handle, even to look up or to remove a file.
  is_linked: Bool,
  limit: Int = 1000,

  // Whether each of the next calls that take one is refused.
  refusals: Deque<Bool> = Deque(),
  failing_reads: Size = 0,
}

fn Handles.refuse(edit self, after: Size, times: Size) {
  for index in 0..after + times { @refusals.push_back(index >= after) }
}

fn Handles.is_out(edit self, needed: Int = 1) -> Bool {
  @refusals.pop_front() == true or Disk.open_count() + needed > @limit
}

Handles is Fs {
  forward begin, read, write, list_with_stat, prefetch, mkdir, mkdir_above, rename

  fn list(edit self, at: At) -> Fs.list {
    if @is_out() { :failed(:too_many) } else { Fs.list(at) }
  }

  fn stat_path(edit self, at: At) -> Fs.stat_path {
    if @is_linked and @is_out() { :failed(:too_many) } else { Fs.stat_path(at) }
  }

  fn remove(edit self, at: At) -> Fs.remove {
    if @is_linked and @is_out() { :failed(:too_many) } else { Fs.remove(at) }
  }
}

Handles is Disk {
  forward open_like, open_to_change, open_above, save_target, draft, draft_in_turn, draft_like
  forward create_to_replace, publish, copy_range, read_at_yielding, write_at, sync, sync_yielding
  forward resize, reserve, truncate_and_reopen, size, stat_file, lock, is_locked, sync_parent
  forward unlink, keep_open, free_space, close, real_path

  fn open(edit self, at: At, mode: OpenMode, access: FileAccess) -> Disk.open {
    needed = if @is_linked { 2 } else { 1 }
    if @is_out(needed) { :failed(:too_many) } else { Disk.open(at, mode, access) }
  }

  fn read_at(edit self, f: OpenFile, at: Int, edit into: [u8]) -> Disk.read_at {
    if @failing_reads == 0 { return Disk.read_at(f, at, edit into) }
    @failing_reads -= 1
    :failed(:other)
  }
}

with Fs, Disk, FileInfo, FileControl = FakeDisk.new()

// Gives the store a page file for each record but the first, and returns the records.
fn fill(edit store: Store, count: Size) -> Map<Text, Text> {
  records = Map.of(List.filled_by(count, number => "k{number}"), key => (key, key.pad_end(3000)))
  for key, value in records {
    expect put(edit store, key, value) == :committed
    store.checkpoint()
  }

  records
}

fn new_user() -> User { User { name: "new", value_size: 3000 } }

test "a salvage loses nothing to a lack of handles, wherever it falls and however long it lasts"
    with Fs, Disk = Handles { is_linked: each(false, true) } {
  var user = new_user(), has_moved = true
  with Device = folder("data"), OldDevice = ThisDevice {} {
    var store = Store.open(manual)
    user.records = fill(edit store, 4)

    // This has the store give up its page files, so that the move has to open them.
    Disk.open.answer_next(:failed(:too_many))
    Device.flush_names()

    // Two failed reads don't make a page bad, unless a refusal counts as the third.
    Fs.failing_reads = each(0, 2)
    after = each(0..=100)
    Fs.refuse(after, times: each(1, 2, 3, 4, 1000))
    salvage_to(edit store, "spare") catch _ { has_moved = false }

    // The range above goes past the last call.
    expect after < 100 or (has_moved and Fs.refusals.first() == false)
    Fs.refusals.clear()
    Fs.failing_reads = 0
  }

  user.check_store(if has_moved { "spare" } else { "data" })
}

type FewCalls = Int where 0 <= it <= 24
data Shortage { step: Step, after: FewCalls, times: FewCalls }
type Shortages = List<Shortage> where it.size <= 8

test "a store that lacks handles says so, and recovers with every record once it has them" (
  shortages: Shortages,
) with Fs, Disk = Handles { is_linked: each(false, true) } {
  var user = new_user()
  with Device = folder("data") {
    var store = Store.open(manual)
    user.records = fill(edit store, 4)
    for shortage in shortages {
      Fs.refuse(shortage.after, shortage.times)
      user.take_step(edit store, shortage.step) catch cause {
        expect cause is :disk(:no_handles) | :replaced
      }

      Fs.refusals.clear()
      expect store.read_only_cause is none | some(:disk(:no_handles)) | some(:replaced)
    }

    // An open that failed has taken the device over all the same.
    store.recover() catch Error.replaced { store = Store.open(manual) }
    user.records = user.records_for(store)
    user.unknown.clear()
    user.commit(edit store)
  }

  user.check_store("data")
}

type Steps = List<Step> where it.size <= 8
type Few = Int where 0 <= it <= 12

test "three handles are enough for any store and any calls, or four through a link" (
  count: Few,
  spare: Few,
  steps: Steps,
) with Fs, Disk = Handles { is_linked: each(false, true) } {
  var user = new_user()
  with Device = folder("data") {
    var store = Store.open(manual)
    user.records = fill(edit store, count)
  }

  Fs.limit = (if Fs.is_linked { 4 } else { 3 }) + spare
  with Device = folder("data") {
    var store = Store.open(manual)
    for step in steps {
      user.take_step(edit store, step)
      expect store.read_only_cause is none and user.unknown.is_empty()
    }

    // The files that a checkpoint has no more use for are removed, and not just emptied.
    store.checkpoint()
    expect FileInfo.files.count((name, _) => name.contains(".log.")) == 1
  }

  user.check_store("data")
}

test "a brief lack of handles only stops the opening of page files if it cost more than one"
    with Fs, Disk = Handles { is_linked: false } {
  with Device = folder("data") {
    var store = Store.open(manual)
    _ = fill(edit store, 6)
  }

  // The listing takes the first handle, and then each of the five page files takes one.
  held = each(0..5)
  with Device = folder("data") {
    Device.acquire(1)
    Fs.refuse(after: 1 + held, times: 1)
    expect Device.list() is :ok(_)
    expect FileInfo.open_count() - 1 == if held <= 1 { 4 } else { 1 }
  }
}

test "a file that can't be removed for lack of a handle isn't emptied, and goes later"
    with Fs, Disk = Handles { is_linked: true } {
  with Device = folder("data") {
    var store = Store.open(manual)
    expect put(edit store, "a", "1") == :committed
    file_details.make_hard_link("data/00000001.log.flushstore", "backup")
    saved = io.read("backup")

    after = each(0..=40)
    Fs.refuse(after, times: each(1..=3))
    store.checkpoint() catch Error.disk(:no_handles) {}
    expect after < 40 or Fs.refusals.first() == false
    Fs.refusals.clear()
    expect io.read("backup") == saved

    store.recover()
    store.checkpoint()
    expect not io.exists("data/00000001.log.flushstore")
  }
}
