// Keeps a store to the folder that it locked.
//
// A package can only reach a file by its path, and the folder may be renamed or replaced at any
// time. So each use of a name first checks that the path still leads to the folder that was locked.
// Any use of a path may take a handle, even a lookup, so each is given the Readers that make way.

must only panic explicitly

import grants
import io
import system { FsError, OpenMode }
import ../device { Fault }
import ./handles { Readers }
import ./names { Naming, find_store }

// `lock` is the folder itself, held open.
pub unique type Place { grant: grants.Writable, pub lock: io.File? = none }

pub fn Place.new(take grant: grants.Writable) -> Place { Place { grant } }

// Fails unless the path leads to the folder that's locked, if one is yet.
pub fn Place.check_path(self, edit readers: Readers) fails Fault {
  claim if succeeds and @lock is not none {
    last io.File.stat returned own
      and last grants.Readable.stat(_, ".") returned some(found)
      and found.is_same_file(own)
  }

  lock = @lock else return
  found = readers.make_way_for(_ => @grant.readable.stat(".")) catch e {
    fail fault_of_lookup(e.reason)
  }

  own = lock.stat() catch e { fail fault_of(e.reason) }
  if found is not some(folder) or not folder.is_same_file(own) { fail Fault.folder_moved }
}

// It checks again afterward, so that what it found in another folder is neither used nor reported.
pub fn Place.open(edit self, name: Str, mode: OpenMode, edit readers: Readers) -> io.File
    fails Fault {
  file = readers.make_way_for(lent => {
    @check_path(edit lent)
    @grant.open(name, mode, none)
  }) catch io.Error(e) {
    @check_path(edit readers)
    fail fault_of(e.reason)
  }

  @check_path(edit readers)
  file
}

// Returns the names in the folder, and how the store among them is named, if there is one.
pub fn Place.list(self, edit readers: Readers) -> (List<Text>, Naming?) fails Fault {
  found = readers.make_way_for(lent => {
    @check_path(edit lent)
    listed = @grant.readable.list_names(".")
    (listed, find_store(@grant.readable, listed))
  }) catch io.Error(e) {
    fail fault_of(e.reason)
  }

  @check_path(edit readers)
  found
}

pub fn Place.remove(self, name: Str, edit readers: Readers) fails Fault {
  readers.make_way_for(lent => {
    @check_path(edit lent)
    @grant.remove(name, durable: false)
  }) catch io.Error(e) {
    fail fault_of(e.reason)
  }
}

pub table fault_of(reason: FsError) -> Fault {
  :full or :too_large   => :no_space
  :read_only or :denied => :write_protected
  :missing              => :missing
  :too_many             => :no_handles
  else                  => :io_error
}

// Only the first row's errors say anything about where the path leads.
table fault_of_lookup(reason: FsError) -> Fault {
  :missing or :not_folder or :not_file or :invalid or :link => :folder_moved
  :too_many => :no_handles
  :other    => :io_error
  else      => :folder_unreachable
}
