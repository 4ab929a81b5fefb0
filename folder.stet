// Keeps a store in a folder of real files: 00000002.log.flushstore, 00000003.pages.flushstore and
// so on. Files whose names don't end in .flushstore are left alone. The exception is a store that
// the first version made, which goes on taking names like 00000002.log for its own.
//
// engine/place.stet keeps it to its folder, and engine/handles.stet rations its file handles.

pub module

must only panic explicitly

import grants
import io
import system { Disk, OpenMode }
import ./device { Device, Fault, FileId }
import ./engine/handles { Readers }
import ./engine/names { Naming, find_store }
import ./engine/place { Place, fault_of }

// The first version locked this file, and not the folder.
const old_lock_name = "lock"

unique type Writing { id: FileId, file: io.File }

pub unique type Folder {
  place: Place,
  naming: Naming = :current,
  old_lock: io.File? = none,
  owner: Int? = none,
  writing: Writing? = none,
  readers: Readers = Readers(),
}
  // No file is opened, listed or removed without a check of where the path leads.
  claim every method {
    before grants.Writable.open(_) { last Place.check_path returned _ }
  }

  claim every method {
    before grants.Writable.remove(_) { last Place.check_path returned _ }
  }

  claim every method {
    before grants.Readable.list_names(_) { last Place.check_path returned _ }
  }

  // It only says that the folder has moved if it has. The methods that are left out can't fail.
  claim every method except [is_owned_by, list, remove, give_up_writing, keep_readable] {
    if fails Fault.folder_moved { has_seen_a_move() }
  }

// The system has said that the path leads nowhere, or to something other than the locked folder.
spec fn has_seen_a_move() -> Bool {
  grants.Readable.stat(_, ".") returned none
    or (any grants.Readable.stat(_, name) failed e {
      name == "." and e.reason is :missing | :not_folder | :not_file | :invalid | :link
    })
    or any grants.Readable.stat(_, name) returned some(found) {
      name == "." and any io.File.stat returned own { not found.is_same_file(own) }
    }
}

// Makes the folder if it's missing. It's locked from when a store is opened on it until it's
// dropped. If making it fails, remove the empty folder before you try again: its name may have been
// lost, and a later flush wouldn't say so.
pub fn Folder.open(take place: grants.Writable) -> Folder fails io.Error uses files {
  // A store is only made once the folder's name is durable, so one that's there needs no writes.
  found = find_store(place.readable, place.readable.list_names(".")) catch _ { none }
  if found is none { place.make_folders(".") }
  Folder { place: Place(place) }
}

pub Folder is Device {
  fn acquire(edit self, owner: Int) fails Fault uses files {
    if @place.lock is none { @place.lock = @take_lock() }
    @owner = owner
  }

  fn is_owned_by(self, owner: Int) -> Bool { @owner == owner }

  fn list(edit self) -> Device.list uses files.read, files {
    // A list that left a segment out would pass for a shorter log, or for a new store.
    claim if result is :ok(ids) {
      last grants.Readable.list_names(_, ".") returned listed
        and ids == listed.filter_map(name => @naming.id_of(name))
    }

    claim if result == :failed(:folder_moved) { has_seen_a_move() }

    // A store lists its files before it touches any, so this is where their naming is found.
    (listed, found) = @place.list(edit @readers) catch fault { return :failed(fault) }
    if found is some(naming) { @naming = naming }
    if @naming is :first_version {
      @take_old_lock() catch fault { return :failed(fault) }
    }

    ids = listed.filter_map(name => @naming.id_of(name))
    @keep_readable(ids)
    :ok(ids)
  }

  fn size(edit self, id: FileId) -> Size fails Fault uses files.read, files {
    claim if succeeds { last io.File.size returned found and result == found }

    @open_to_read(id)
    @readers.files[id].size() catch e { fail fault_of(e.reason) }
  }

  fn read(edit self, id: FileId, at: Size, size: Size) -> List<u8> fails Fault
      uses files.read, files {
    // Fewer bytes would pass for the end of the log, so only the system may cut a read short.
    claim if succeeds {
      any Disk.read_at(_, from, into) returned :ok(count) {
        from == at and into.size == size and count <= size and result == into[..count]
      }
    }

    @open_to_read(id)
    var bytes = List.filled(size, u8(0))
    match Disk.read_at(@readers.files[id].handle, at, edit bytes) {
      :ok(count) => bytes.truncate(count)
      :failed(reason) => fail fault_of(reason)
    }

    bytes
  }

  fn create(edit self, id: FileId) fails Fault uses files {
    // A file that's already there may have seen a failure.
    claim if succeeds {
      grants.Writable.open(_, @naming.name_of(id), :create_new) returned _
    }

    if @owner is none { fail Fault.write_protected }
    @writing = none
    @writing = Writing { id, file: @open_file(@naming.name_of(id), :create_new) }
    @keep_readable([id])
  }

  fn write(edit self, id: FileId, at: Size, bytes: [u8]) fails Fault uses files {
    claim if succeeds { io.File.write_at(_, at, bytes) returned _ }
    claim io.File.write_at.calls.size <= 1
    claim if io.File.write_at failed _ { @writing is none }

    file = @file_to_write(id)
    file.write_at(at, bytes) catch e {
      @give_up_writing()
      fail fault_of(e.reason)
    }
  }

  fn flush(edit self, id: FileId) fails Fault uses files {
    claim succeeds == Disk.sync returned :done
    claim Disk.sync.calls.size <= 1
    claim if Disk.sync returned :failed(_) { @writing is none }

    if Disk.sync(@file_to_write(id).handle, whole: false) is :failed(reason) {
      @give_up_writing()
      fail fault_of(reason)
    }
  }

  fn flush_names(edit self) fails Fault uses files {
    claim succeeds == Disk.sync returned :done
    claim Disk.sync.calls.size <= 1

    folder = @open_file(".", :read)
    if Disk.sync(folder.handle, whole: true) is :failed(reason) {
      close_failed(folder)
      fail fault_of(reason)
    }
  }

  // It takes a new handle, since the one that failed has been closed.
  fn truncate(edit self, id: FileId, size: Size) fails Fault uses files {
    file = @open_file(@naming.name_of(id), :write)
    file.resize(size) catch e { fail fault_of(e.reason) }
  }

  fn remove(edit self, id: FileId) -> Device.remove uses files {
    claim if result == :failed(:folder_moved) { has_seen_a_move() }

    // A file keeps its space for as long as it's open.
    @readers.close(id)
    if @writing?.id == id { @writing = none }
    @place.remove(@naming.name_of(id), edit @readers) catch fault { return :failed(fault) }
    :done
  }
}

// The lock is on the folder itself, since any file in it could be removed or left out of a copy.
// A package can only take a shared lock on a folder, so it takes one and then looks for another.
// Of two that do so at the same moment, at least one sees the other.
fn Folder.take_lock(edit self) -> io.File fails Fault {
  claim before Disk.is_locked(_) { Disk.lock returned :done }
  claim if succeeds { Disk.is_locked returned :unlocked }

  folder = @open_with_shared_lock(".")
  match Disk.is_locked(folder.handle, 0, 1) {
    :unlocked => folder
    :locked => fail Fault.in_use
    :failed(reason) => fail fault_of(reason)
  }
}

// Keeps this process and one of the first version from having the store at the same time.
fn Folder.take_old_lock(edit self) fails Fault {
  @old_lock = @open_with_shared_lock(old_lock_name) catch :missing { return }
}

fn Folder.open_with_shared_lock(edit self, name: Str) -> io.File fails Fault {
  file = @open_file(name, :read)
  match Disk.lock(file.handle, 0, 1, :shared) {
    :done => file
    :failed(:busy) => fail Fault.in_use
    :failed(reason) => fail fault_of(reason)
  }
}

fn Folder.open_file(edit self, name: Str, mode: OpenMode) -> io.File fails Fault {
  @place.open(name, mode, edit @readers)
}

// Opens page files before they're needed, so that they can still be read if the folder moves.
fn Folder.keep_readable(edit self, ids: [FileId]) {
  if @place.lock is none { return }
  @readers.open_ahead(
    ids.filter(id => id.kind is :pages),
    (id, readers) => @place.open(@naming.name_of(id), :read, edit readers),
  )
}

fn Folder.open_to_read(edit self, id: FileId) fails Fault {
  claim if succeeds { @readers.files.has(id) }

  @readers.open(id, (_, readers) => @place.open(@naming.name_of(id), :read, edit readers))
}

fn Folder.file_to_write(self, id: FileId) -> read io.File fails Fault {
  if @writing is some(writing) and writing.id == id { writing.file } else { fail Fault.missing }
}

// After this, the file can't be written or flushed again.
fn Folder.give_up_writing(edit self) {
  if @writing.take() is some(writing) { close_failed(take writing.file) }
}

// Closing repeats an error that the store has been given already. If the file were just dropped,
// the program would print that its writes may be lost, even once they've been made again.
fn close_failed(take file: io.File) {
  file.close() catch _ {}
}
