# Notes

## Open questions
- Should the store keep space in reserve? It only frees files after it has written a segment, so it can be stuck read-only until someone frees other space. With 1 MB of disk, that happens on opening after a 600 KB commit, or on the second opening after a 400 KB one. It also happens if a checkpoint's pages take the last block, or if a commit that's too large is retried until its fences fill the disk.
- Does damage to the end of the log have to be noticed? Today it isn't, and that breaks rules 1, 2 and 4 without a warning, as "Other rules" says. Noticing it would take a second record of where the log ends.
- Should overwriting or deleting the records in a damaged page mend it? Today that page still fails each checkpoint, so once the log is full the store turns read-only after every commit.
- Is it all right that a read-only open can leave more than one transaction unknown? A commit that failed on a full disk leaves no trace there, and a fence that reads back may be only in the cache, so "only the last one" can't be kept. "Other rules" says which ones. Settling a few more would take a new kind of log entry.
- Does "healthy commits still cost one flush" cover housekeeping? It's taken to mean the commit itself. The commit that fills the log is followed by a checkpoint, with flushes of its own, unless the caller turns that off and chooses the moment.
- The spec doesn't say what a record is. Here it's a key and a value, both of any bytes and any size, and a transaction is a list of puts and deletes.

## What must always hold
1. A transaction that I was told is committed is there after every restart, whole.
2. A transaction that I was told has failed never appears, not even in part.
3. A flush that succeeds is never taken as proof of an earlier one that failed, even by the next process to open the store.
4. After recovery I can learn whether an unknown transaction committed. The answer matches the records, and never changes.
5. A commit on a healthy disk costs me one flush.
6. When the store can't write, it turns read-only and says why, and I can still read my records.
7. The store never changes or removes a file of mine. README.md gives the exception, for a store that the first version made.

## Other rules
- A read-only store stays so until `recover` or a new open. `recover` settles an unknown transaction as failed. A new open settles it by what it finds, so it may be either.
- A store that opens read-only can't vouch for the last transaction in its log. Reads show it, and `settle` says unknown until recovery, even if it was once reported as committed. Once a fence or a checkpoint follows it, it's settled.
- Such a store may also say unknown of the failed transactions since the last one that committed, though reads never show them. Each is settled once two fences or a checkpoint follow it, counting its own fence, but not one that's written on opening. Everything older is settled.
- Opening a store again takes over its device, and the old `Store` gets `:replaced` from then on. A second `Folder` on the same folder gets `:in_use`, even if both could only read. If two try at the same moment, both may get it.
- Opening writes a segment as large as the log's last entry, and a checkpoint needs room for the pages that it replaces. So on a full disk, deleting records frees nothing until some other space is freed.
- If the disk lets files be truncated, a failed commit takes one block, for its fence, until the next checkpoint. A recovery or an opening that can't write leaves up to three empty files, until one succeeds.
- With automatic checkpoints, one also follows a commit once the log has more than 64 segments. Each opening, fence or rewrite can add one.
- Durable bytes that later go bad are reported as `:damaged`, and aren't repaired. A checkpoint that needs a damaged page fails.
- The exception is damage with no good entry after it, which looks like a torn write. Those entries are dropped without a warning, however many there are, as they are if the newest segment is cut short or removed. A commit that's dropped is settled as failed, and a fence that's dropped can bring back the transaction that it cut off.
- The store's own folder is outside rule 3: if `Folder.open` fails while it makes the folder, remove the empty folder before trying again, since the package isn't allowed to.
- A commit blocks its core while it flushes. Only listing and removing files let other tasks run.
