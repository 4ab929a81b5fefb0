# Guide
This page has the detail that [README.md](README.md) leaves out. Read the warnings there first.

## Terms
The *log* is a chain of files called *segments*. Each *entry* in it is a transaction, a fence, a spacer or a checkpoint's list of pages, and is stored with a checksum as a *frame*. A *checkpoint* moves the log's changes into *pages*, which hold the records in key order. *Durable* means that a file's writes were followed by a flush, that a new file's name was flushed too, and that none of those calls failed.

## Ids and checkpoints
Only `commit`, `Store.open`, `move` and the `recover` of a read-only store change `next_id()`, so save it again after those. A checkpoint never does, unless it turns the store read-only, which has no next id.

A checkpoint takes four flushes, or five if no commit came just before. `commit` makes one after each 64 MiB of log, or once that has over 64 segments, unless you open the store with `Options { checkpoint_after: none }`. One that fails for space leaves the store writable, and sets `checkpoint_lacked_space`.

## The store's files
The store's files have names that end in `.flushstore`, such as `00000002.log.flushstore`. It leaves every other file in the folder alone. It locks the folder itself, so a second process gets `:in_use` whatever happens to the files, and a copy of them opens read-only on a read-only disk.

A store that the first version made keeps its old names, and their limit: it takes any file that's named like `20270106.log` or `00000003.pages` for its own, and **deletes it** if it has no use for it. So give that one a folder of its own. It's known by what its files hold, and not by their names: the folder has no `.flushstore` file, and has a log with a good entry or a file of well-formed pages. Once this version has written to it, the first one refuses it as damaged.

Earlier versions refuse a store as damaged if it has losses, or has accepted them since its last checkpoint. They may also do so if a checkpoint has failed or been cut short since the last that succeeded.

## If its folder is renamed or replaced
A store keeps to the folder that it opened, even if that's renamed, or a symbolic link to it is pointed elsewhere. Commits go on there, since the log is open. Once the store needs a file's name, as a checkpoint or a recovery does, it **turns read-only** with `:disk(:folder_moved)`. It doesn't read or change what's at the path now.

Put the folder back and call `recover()`, or drop the `Folder` and open a new one. Until then the store can still be read and moved, since it keeps its page files open. That's up to 128 of them, which it gives up if it runs out of handles, as the next section says. A read or a move that needs another fails with `:folder_moved`, even a salvage.

If the system won't say where the path leads, as when you've lost the right to search a folder above it, the store acts the same but says `:folder_unreachable`.

The store checks its path just before each use of a name, and again after opening or listing. A swap in the middle of a call can fall between the check and the use. The store may then **remove one file** in the other folder, if it has the name of an old one of its own, or leave an empty one there. A swap that's undone before the second check isn't noticed at all. So close a store before you restore a backup over it.

## How many file handles it needs
**A store needs 4 handles**, however many page files it has: one for its lock, one for its log, one for the call at hand, and one to follow its path. It needs only 3 if that path is a single name, such as `data`, that isn't a symbolic link. At `data/live` it needs all 4, since a program with limits follows a path one name at a time. It needs one more if the first version made it. A move needs as many again for the new store.

**It may hold 130** between calls, or 131 if the first version made it, and two more during a call. All but two or three of those are files that it keeps open for reading, and it takes them even if they're the process's last. It gives them up when one of its own calls can't get a handle, but not when your code or another store can't. So leave that much room for each open store, or a move or your own opens may fail.

When there's no handle left even then:
- A call that needs one fails with `:disk(:no_handles)`, "too many files are open". `Folder.open` may fail with an `io.Error` whose reason is `:too_many`.
- A healthy commit needs none. A checkpoint or a rewrite that fails this way turns the store read-only, and `Store.open` may give a read-only store. Once handles are free, `recover()` succeeds.
- A move may fail, even a salvage. No page counts as bad for it, so try again.

Stet prints a line on standard error the first time that the process reaches its limit, even if the store then gets by.

## Listing a span
`list(start, end, limit)` gives the first records from `start`, which is included, up to `end`, which isn't and may be left out. They're in the order of the keys' bytes, with every commit so far. Neither key has to be in the store.

A list that's shorter than the limit means that the span has no more. After a full one, go on from its last key with a zero byte added:

```stet
import me/flushstore { Store }

// '0' is the byte after '/', so this span has every key that starts with "order/ann/".
fn print_orders(store: Store) {
  var start = copy "order/ann/".bytes
  loop {
    orders = store.list(start, "order/ann0", limit: 20)
    for order in orders { Console.print("{order.key.utf8_lossy()}: {order.value.utf8_lossy()}") }
    if orders.size < 20 { break }
    start = orders[19].key + [0]
  }
}
```

A listing reads only the pages that could hold a part of its answer, and stops once it's full. If it can't read one of those, it fails as `get` does, and gives no list. It works on a read-only store. Each list shows the store as it is then, so a commit between two of them only shows in the keys that are still to come.

**While many changes are waiting for a checkpoint, each listing is slower.** They're kept in no order, so that commits stay fast, and every listing looks at them all, however small its span or its limit. Twenty records take about 10 µs just after a checkpoint, 70 µs with 5,000 changed keys waiting, and 20 ms with 500,000, which is nearly a full log of 100-byte values. A listing also holds a few dozen bytes for each waiting change in its span, and takes about 0.6 µs for each waiting deletion that it passes. So before many listings, call `checkpoint()` or use a larger limit.

## Moving off a failing disk
An open store can move to another device, even if it's read-only. It reads its pages one at a time from `OldDevice`, which has no way to write, and writes to `Device`. `ThisDevice` makes the Device before it the old one.

```stet
import grants
import me/flushstore { Store }
import me/flushstore/device { Device, OldDevice, ThisDevice }
import me/flushstore/folder { Folder }

fn main() {
  with Device = Folder.open(grants.writable("data")), OldDevice = ThisDevice {} {
    var store = Store.open()
    move_to_spare(edit store)
  }
}

fn move_to_spare(edit store: Store) {
  with Device = Folder.open(grants.writable("spare")) {
    store.move()
    store = Store.open()  // The Store that moved only gives `:replaced` now.
    Console.print(store.get("order/17")?.utf8_lossy() else "no such order")
  }
}
```

The new store has just the records that reads showed, and every id keeps its answer. One that was unknown becomes committed if reads showed its transaction, and otherwise failed.

A move fails with `:old_device(cause)` or `:new_device(cause)`, and leaves the old store as it was. A device that has a store, even a damaged one, is refused with `:holds_store`. A move that fails or is cut short leaves no file on the new device, the whole store, or an unfinished one. Opening that fails with `:unfinished`, and moving onto it starts afresh.

### Lost records
A page is bad if it's damaged, or if three reads of it in a row fail, other than for a lack of handles or a folder that's out of reach. That fails a move, unless you call `move(salvage: true)`. The new store then remembers what it has lost, through checkpoints, restarts and further moves.

- `lost_ranges()` lists the ranges in key order. Each runs from a bad page's first key, `start`, up to the next page's, `end`, which isn't included, or has no end. Ranges that touch or overlap are joined.
- `get` fails with `:lost` for a key in one, unless it has been put or deleted since that page was written.
- `each` gives every known record, and then fails with `:lost` if any range is.
- `list` fails with `:lost`, and gives no list, if it would have to pass a key that `get` calls lost. To go around a range, end one listing at its `start`, and begin the next at its `end`.
- To restore from a backup, put its records in a transaction, and call `transaction.accept_losses()`. If that commits, the list is empty, and the keys that were still lost are absent.

## How much room it needs
Once a store has opened writable, every later open and `recover` does too, as long as the disk's only fault is its size and nothing else takes the space. A commit or a checkpoint that would leave too little room for that fails with `:no_space`, and the store goes on taking commits that fit. Trying again doesn't use up the disk: any number of checkpoints in a row that fail for space take at most 8 KiB and one file more than the first.

| To | It needs this much free |
|-|-|
| Make a store | 44 KiB. |
| Commit | Its size in whole blocks of 4 KiB, which stays in the log until a checkpoint. It also keeps as much again and 40 KiB for recovery, which the next commit reuses. Three times its size plus 64 KiB is always enough. |
| Checkpoint | Room for the pages that it writes, two copies of its list of pages, and 40 KiB, on top of what a commit keeps. The list has a key and about 16 bytes for each page. The log and the old pages are only freed afterward. |
| Move a store there | Room for all its pages, two copies of its list of pages, and 40 KiB. |
| First open a store that the first version made | The size of its last entry, and 44 KiB. Until then it's read-only. |

A checkpoint frees its old files even if its task has run out of time or been canceled. It removes them as a cleanup, which Stet allows for 5 s more. After that, Stet logs that a cleanup ran out of time, and the store empties the files instead, which also empties any hard link to them. The empty files, including those of checkpoints that failed, stay until a checkpoint or an open that has time. A task that's so late can't look for room to recover either, so on a full disk it may leave the store read-only until `recover`.

A transaction's size is that of its keys and values, and two or more bytes for each change. The store keeps room by writing zeros, so it can't on a file system that compresses them or copies on write.

## How it handles a failure
A file that has failed is never written or flushed again. If it's a segment of the log, the store cuts it back to its durable bytes, so that retries don't fill the disk.

| What failed | What the store does |
|-|-|
| An I/O error in the log | Writes its own copy of the entry into a fresh segment, which links back to the last durable byte. |
| An I/O error in a checkpoint's pages | Rebuilds them in a fresh file, from the old pages and its copy of the changes. |
| A file of the log is missing | Makes a checkpoint from its copy of the changes, which needs no old segment. If it can't, it turns read-only with `:disk(:missing)`, and `recover` tries again. |
| A page file is missing | Turns read-only with `:disk(:missing)`, until `recover` finds the file back. Otherwise move the store, with salvage. |
| A third error in a row, a full disk, one that refuses writes, or a lack of file handles | Turns read-only. |

When it gives up on a transaction, it tries to write a *fence*: a small fresh segment that cuts the transaction off. If that's durable, the outcome is failed, and the store takes commits again. If it isn't, and the disk was ever given the transaction, the outcome is unknown. A checkpoint that lacks space is cut off by a *spacer*, which is like a fence but leaves the next id as it is.

A commit that finds the log missing fails, and makes that checkpoint at once. Any other call that finds it so leaves the store read-only until `recover`. **While a store is read-only for a missing file, don't end the process**: recover it or move it first, since memory may have the only copy of its records.

Opening doesn't trust what it reads either, since the log's last entry may be only in the cache. It copies that entry into a fresh segment, and seals that with a second frame, before it settles it or frees the original. If there's no room for a fresh segment, it first frees what no recovery can need (engine/leftovers.stet). device.stet lists the three things that a disk is trusted to do.

## Speed
bench/main.stet measures these, with scattered 8-byte keys and 100-byte values. They're from ext4 on a virtual disk, where a bare write and flush takes 40 µs, or 90 µs if it grows the file.

| | 1 million records | 10 million |
|-|-|-|
| Loading, in transactions of 1,000 | 0.9 µs a record | 2.2 µs |
| A commit of one record | 57 µs | 59 µs |
| A random read, from the system's cache | 1.8 µs | 2.5 µs |
| Opening, with 5,000 commits in the log | 8 ms | 32 ms |
| Peak memory | 220 MB | 230 MB |
