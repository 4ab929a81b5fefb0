// A disk in memory that fails as real ones do. When a flush fails, it drops the unwritten blocks,
// goes on showing them from its cache, and lets the next flush succeed.

pub module

import random
import ./device { Device, Fault, FileId, block_size }

pub type Operation = list | read | create | write | flush | flush_names | truncate | remove

// What becomes of unwritten blocks and names when a flush fails or the power is cut. With `mixed`,
// each is kept, dropped or garbled by chance, and a failed flush may also evict it from the cache.
pub type Loss = drops_all | keeps_all | mixed

// Lets `after` calls through, and fails the next `times`. With an operation, only its calls count.
pub data Failure {
  operation: Operation? = none,
  fault: Fault = :io_error,
  after: Size = 0,
  times: Size = 1,
}

// `dropped` is a name that a failed flush gave up on. It's listed until the power is cut.
type NameState = unflushed | durable | dropped

// Reads see `cache`, and `medium` is what survives a power cut.
type File {
  cache: List<u8> = [],
  medium: List<u8> = [],
  dirty_blocks: Set<Int> = Set(),
  name: NameState = :unflushed,
  has_failed: Bool = false,
}

// It's shared so that a test's helpers and closures can plan its failures.
pub shared type SimulatedDisk {
  pub loss: Loss = :drops_all,

  // The most bytes that the files may hold in all.
  pub capacity: Size? = none,

  // Counts the calls that flush a file or the names, whether or not they succeed.
  pub readonly flushes: Size = 0,

  // Counts the writes and flushes that a file got after one of its own had failed.
  pub readonly retries: Size = 0,

  files: Map<FileId, File> = Map(),
  unflushed_removals: Map<FileId, List<u8>> = Map(),
  failures: List<Failure> = [],
  owner: Int? = none,
  rng: random.Rng,
}

// The seed decides everything that's left to chance.
pub fn SimulatedDisk.new(seed: Int = 0, loss: Loss = :drops_all) -> SimulatedDisk {
  SimulatedDisk { loss, rng: random.new(seed) }
}

// Adds a failure to those that are planned. Each counts calls by itself.
pub fn SimulatedDisk.plan(edit self, failure: Failure) { @failures.push(failure) }

// Cancels the failures that are still planned.
pub fn SimulatedDisk.heal(edit self) { @failures.clear() }

// Empties the cache of all that isn't waiting for a flush, as a system that's short of memory does.
// Blocks that were dropped stop reading back.
pub fn SimulatedDisk.evict_cache(edit self) {
  for _, edit file in @files { file.evict() }
}

// Loses the cache. A store that was open has to be opened again.
pub fn SimulatedDisk.cut_power(edit self) {
  @resolve_names()
  @files.retain((_, file) => file.name is :durable)
  for id, medium in @unflushed_removals {
    if not @files.has(id) { @files[id] = File { medium, name: :durable } }
  }

  for _, edit file in @files {
    file.write_back(@loss, edit @rng)
    file.cache = file.medium
  }

  @unflushed_removals.clear()
  @owner = none
}

pub fn SimulatedDisk.file_ids(self) -> List<FileId> { @files.keys() }

pub fn SimulatedDisk.used_bytes(self) -> Int {
  var total = 0
  for _, file in @files { total += file.cache.size }
  total
}

// Damages a byte that was durable, as a worn disk does, and drops the file from the cache.
pub fn SimulatedDisk.corrupt(edit self, id: FileId, at: Size) fails Fault {
  edit file = @files.get(id) else fail Fault.missing
  edit byte = file.medium.get(at) else fail Fault.missing
  byte = ~byte
  file.evict()
}

pub SimulatedDisk is Device {
  fn acquire(edit self, owner: Int) { @owner = owner }
  fn is_owned_by(self, owner: Int) -> Bool { @owner == owner }

  fn list(edit self) -> Device.list {
    if @next_fault(:list) is some(fault) { :failed(fault) } else { :ok(@files.keys()) }
  }

  fn size(edit self, id: FileId) -> Size fails Fault {
    if @next_fault(:read) is some(fault) { fail fault }
    file = @files.get(id) else fail Fault.missing
    file.cache.size
  }

  fn read(edit self, id: FileId, at: Size, size: Size) -> List<u8> fails Fault {
    if @next_fault(:read) is some(fault) { fail fault }
    file = @files.get(id) else fail Fault.missing
    copy file.cache[min(at, file.cache.size)..].first_items(size)
  }

  fn create(edit self, id: FileId) fails Fault {
    if @files.has(id) { fail Fault.io_error }
    planned = @next_fault(:create)
    if planned is none or survives(@loss, edit @rng) { @files[id] = File {} }
    if planned is some(fault) { fail fault }
  }

  fn write(edit self, id: FileId, at: Size, bytes: [u8]) fails Fault {
    var fault = @next_fault(:write), count = bytes.size
    if fault is not none { count = surviving_size(bytes.size, @loss, edit @rng) }

    used = @used_bytes()
    edit file = @files.get(id) else fail Fault.missing
    if @capacity is some(capacity) {
      room = max(file.cache.size + max(capacity - used, 0) - at, 0)
      if count > room { (count, fault) = (room, :no_space) }
    }

    if file.has_failed { @retries += 1 }
    file.write(at, bytes[..count])
    if fault is some(cause) {
      file.has_failed = true
      fail cause
    }
  }

  fn flush(edit self, id: FileId) fails Fault {
    @flushes += 1
    planned = @next_fault(:flush)
    edit file = @files.get(id) else fail Fault.missing
    if file.has_failed { @retries += 1 }
    file.write_back(if planned is none { :keeps_all } else { @loss }, edit @rng)
    if planned is some(fault) {
      file.has_failed = true
      if @loss is :mixed and @rng.below(4) == 0 { file.evict() }
      fail fault
    }
  }

  fn flush_names(edit self) fails Fault {
    @flushes += 1
    if @next_fault(:flush_names) is some(fault) {
      @resolve_names()
      fail fault
    }

    for _, edit file in @files {
      if file.name is :unflushed { file.name = :durable }
    }

    @unflushed_removals.clear()
  }

  fn truncate(edit self, id: FileId, size: Size) fails Fault {
    if @next_fault(:truncate) is some(fault) { fail fault }
    edit file = @files.get(id) else fail Fault.missing
    file.cache.truncate(size)
    file.dirty_blocks.retain(block => block * block_size < size)
    if survives(@loss, edit @rng) { file.medium.truncate(size) }
  }

  fn remove(edit self, id: FileId) -> Device.remove {
    if @next_fault(:remove) is some(fault) { return :failed(fault) }
    if @files.swap_remove(id) is some(file) and file.name is :durable {
      @unflushed_removals[id] = file.medium
    }

    :done
  }
}

// Counts a call against each planned failure, and returns its fault if one is due.
fn SimulatedDisk.next_fault(edit self, operation: Operation) -> Fault? {
  var due: Fault? = none
  for edit failure in @failures {
    if failure.operation is some(only) and only != operation { continue }
    if failure.after > 0 {
      failure.after -= 1
    } else if failure.times > 0 {
      failure.times -= 1
      due = failure.fault
    }
  }

  due
}

// Decides which unflushed changes to names reach the medium when they can't all be flushed.
fn SimulatedDisk.resolve_names(edit self) {
  for _, edit file in @files {
    if file.name is :unflushed {
      file.name = if survives(@loss, edit @rng) { :durable } else { :dropped }
    }
  }

  for id in @unflushed_removals.keys() {
    if survives(@loss, edit @rng) { @unflushed_removals.swap_remove(id) }
  }
}

fn File.write(edit self, at: Size, bytes: [u8]) {
  if bytes.is_empty() { return }
  overwrite(edit @cache, at, bytes)
  for block in at / block_size..(at + bytes.size).ceil_div(block_size) { @dirty_blocks.add(block) }
}

// Leaves every block clean, whether or not it reached the medium. That's why a second flush has
// nothing to do, and succeeds.
fn File.write_back(edit self, loss: Loss, edit rng: random.Rng) {
  for block in @dirty_blocks {
    at = block * block_size
    bytes = @cache[at..].first_items(block_size)
    if survives(loss, edit rng) {
      overwrite(edit @medium, at, bytes)
    } else if loss is :mixed and rng.below(2) == 0 {
      // Part of the block lands, and then a little noise.
      torn_at = rng.below(bytes.size)
      overwrite(edit @medium, at, bytes[..torn_at] + rng.bytes(min(8, bytes.size - torn_at)))
    }
  }

  @dirty_blocks.clear()
}

fn File.evict(edit self) {
  var cache = @medium
  for block in @dirty_blocks {
    overwrite(edit cache, block * block_size, @cache[block * block_size..].first_items(block_size))
  }

  @cache = cache
}

fn overwrite(edit file: List<u8>, at: Int, bytes: [u8]) {
  file.grow_to(at + bytes.size, 0)
  file[at..at + bytes.size].copy_from(bytes)
}

fn survives(loss: Loss, edit rng: random.Rng) -> Bool {
  match loss {
    :drops_all => false
    :keeps_all => true
    :mixed => rng.below(2) == 0
  }
}

// How much of a failed write still reaches the cache.
fn surviving_size(size: Size, loss: Loss, edit rng: random.Rng) -> Size {
  if survives(loss, edit rng) { size } else if loss is :mixed { rng.below(size + 1) } else { 0 }
}
