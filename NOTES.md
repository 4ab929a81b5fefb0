# Notes

## Open questions
None.

## What must always hold
README.md lists the limits on these rules, under "How you can lose data" and "Other limits". GUIDE.md has the rules that README.md leaves to it.

1. **Committed.** A transaction that I was told is committed is there after every restart, whole.
2. **Failed.** A transaction that I was told has failed never appears, not even in part.
3. **Flushes.** A flush that succeeds is never taken as proof of an earlier one that failed, even by the next process to open the store.
4. **Ids.** After recovery I can learn whether an unknown transaction committed, and the answer matches the records. Committed and failed never turn into each other, and unknown comes back only in a read-only open, of the last commit and the failed ones since. An id that I saved for the next commit tells me the truth about it, so no checkpoint that leaves the store writable changes or settles that id.
5. **Cost.** A commit on a healthy disk costs me one flush, even one that accepts the losses. A checkpoint, an opening or a recovery may take more.
6. **Read-only.** When the store can't write, it turns read-only and says why, and I can still read my records. While its folder has moved, it need only read the page files that it has open.
7. **A missing log.** Once the disk has told a store that a part of its log is missing, it calls nothing committed that a restart can't read. It makes itself whole, or turns read-only and can still be read and moved. Recovery only succeeds if the store is then whole.
8. **Other files.** The store never changes or removes a file of mine, unless the first version made the store. It keeps to the folder that it opened, and never harms another store. It never reads or changes what has taken its path, and a salvage never counts a page as bad for that reason. I'm only told that my folder has moved if it has.
9. **Old stores.** No new store is made, and nothing is changed, where an old one can't be ruled out: where a file with an old name can't be read, or a `.pages` file is well-formed records. A first-version store isn't recognized if its files are symbolic links, or if it has no good entry and no well-formed page file left. A new store is then made beside its files.
10. **Room.** On a disk whose only fault is its size, and where nothing else takes the space, a store that has opened writable ends every later open and `recover` writable. No commit fails for space while three times its size plus 64 KiB is free. A checkpoint that fails for space leaves the store writable, and I can ask whether the last one did. Any number of those in a row take at most 8 KiB and one file more than the first. One that succeeds frees as much room if its task has run out of time or been canceled. In such a task, empty files may stay until a checkpoint or an open that has time.
11. **Moves.** A move only reads the old device, and leaves the old store as it was if it fails. It never changes a device that holds a store, even one that's damaged, unless rule 9 says that the store isn't recognized. One that's cut short never passes for a whole store. Once it succeeds, the new device opens writable, with just the records that reads showed. Committed and failed stay as they were, an unknown id becomes committed if reads showed its transaction and otherwise failed, and no id is given out again. Every rule holds on the new device, and during the move.
12. **Losses.** Until I accept the losses, a lost record is never reported as absent, or with an older value. So a listing that would pass a lost key fails as lost, and gives no list.
13. **Listings.** Going through a span that has no lost key, a list at a time, with any limit above 0, gives each of its records once, in order, as reads show them. A list that's shorter than my limit means that the span has no more. A listing never asks the disk to write, and commits do no extra work for it.
14. **Handles.** A lack of file handles never costs me a record, and never makes a page bad. It may fail a call or a move, and may turn the store read-only, but once handles are free, recovery succeeds. However many page files a store has, it opens writable, reads, lists, commits, checkpoints and recovers in a process that's limited to 16 open files and has only its three standard streams besides.

## Other rules
**Outcomes**
- `recover` settles a transaction that `commit` called unknown as failed. A new open settles it by what it finds, so it may be either, and after a read-only open `recover` may settle it as committed.
- A store that opens read-only can't vouch for the last transaction in its log, until a fence or a checkpoint follows that. Reads show it, and `settle` says unknown until recovery, even if it was once reported as committed. If it accepts the losses, lost keys read as absent, and are lost again if it's settled as failed. Rule 12 allows that.
- Such a store may also say unknown of the failed transactions since the last one that committed, though reads never show them. Each is settled once two fences or a checkpoint follow it, counting its own fence, but not one that's written on opening, for lack of space or for a missing file. Everything older is settled.
- What was durable before the disk reported a missing file is still called committed, even by the call that hears of it: a commit whose automatic checkpoint does, or an open or a recovery that has just copied the last transaction.

**Sharing**
- Opening a store again takes over its device. The old `Store` gets `:replaced` from then on, even for a listing that would be empty.
- A second `Folder` on the same folder gets `:in_use`, even if both could only read. If two try at the same moment, both may get it.
- A commit blocks its core while it flushes. Other tasks only run while the store lists or removes files.

**Room and checkpoints**
- On a full disk, deleting records frees nothing until some other space is freed.
- If the disk lets files be truncated, a failed commit takes one block, for its fence, until the next checkpoint. Any number in a row that fail for space take one in all, even with checkpoints among them that fail for space too.
- A recovery or an opening that can't write leaves a few empty files, until one succeeds. One that runs out of handles may leave what it wrote, too. An old file that can't be removed for lack of a handle isn't emptied, and stays until a later checkpoint, recovery or open.
- With automatic checkpoints, one also follows a commit once the log has more than 64 segments. Each opening, fence or rewrite can add one.
- After a checkpoint fails for space, the next automatic one waits until the log has grown by `checkpoint_after` again, or the store is opened again.
- For `checkpoint_lacked_space`, a store that's just been opened has had no checkpoint, and one that a read-only store refuses doesn't count as its last.

**Damage**
- Durable bytes that later go bad are reported as `:damaged`, and aren't repaired. Damage that's taken for a torn write is a limit on rules 1, 2 and 4, and on 12 if no page is left either.
- A commit that's dropped with such damage is settled as failed, unless the newest segment was removed. That segment's ids can be given out again, so a commit that was in it may be settled as unknown, and then as committed.
- A listing covers the keys from its start to its last record if it's full, and otherwise its whole span. It fails just where reading one of those keys would, with the first such key's error. So it needs no page for a key that has been put or deleted since the last checkpoint.

**Moves**
- A move works around I/O errors on the new device as a checkpoint does, in fresh files, and gives up at the third in a row. One that fails frees what it wrote if it can, and leaves an empty file that marks the store as unfinished.
- An id that `next_id` gave before a move, and that no commit had, is failed in the new store.
- Any fault counts toward a page's three failed reads, even a missing file, but not a folder that has moved or is unreachable, or a lack of handles, which fail the move at once. A page that reads back damaged isn't read again.
- A key that a checkpoint dropped from the start of a page reads as lost if the page before is later salvaged. That page took over its range without being rewritten, and nothing records the deletion.
