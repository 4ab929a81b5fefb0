# Notes

## Open questions
None.

## What must always hold
1. A transaction that I was told is committed is there after every restart, whole.
2. A transaction that I was told has failed never appears, not even in part.
3. A flush that succeeds is never taken as proof of an earlier one that failed, even by the next process to open the store.
4. After recovery I can learn whether an unknown transaction committed. The answer matches the records. Committed and failed never turn into each other, and unknown comes back only in a read-only open, of the last commit and the failed ones since.
5. A commit on a healthy disk costs me one flush, even one that accepts the losses. That means the commit itself: a checkpoint, an opening or a recovery may take more.
6. When the store can't write, it turns read-only and says why, and I can still read my records. While its folder has moved, it need only read the page files that it has open.
7. The store never changes or removes a file of mine. README.md gives the exception, for a store that the first version made.
8. The store never uses up the room that it needs to recover. Once it has opened writable, every later open and `recover` ends writable, on a disk whose only fault is its size and where nothing else takes the space.
9. No commit fails for space while three times its size plus 64 KiB is free.
10. A checkpoint that fails for space leaves the store writable, on a disk whose only fault is its size. I can ask an open store whether its last checkpoint failed that way.
11. No new store is made where an old one can't be ruled out: where a file with an old name can't be read, or a `.pages` file is well-formed records. Nothing is changed then. An old store with no good entry and no well-formed page file left can't be recognized, so a new one is made beside its files.
12. A move only reads the old device, and leaves a device that holds a store unchanged, even a damaged store. If it fails, the old store is as it was.
13. Once a move succeeds, the new device opens writable, with just the records that reads showed. Every rule holds there, and during the move.
14. A move never turns committed and failed into each other. An unknown id becomes committed if reads showed its transaction, and otherwise failed. No id is given out again.
15. A move that's cut short never passes for a whole store.
16. Until I accept the losses, a lost record is never reported as absent, or with an older value. So a listing that would pass a lost key fails as lost, and gives no list.
17. Going through a span that has no lost key, a list at a time, with any limit above 0, gives each of its records once, in order, as reads show them. A list that's shorter than my limit means that the span has no more.
18. A listing never asks the disk to write, and commits do no extra work for it.
19. A store keeps to the folder that it opened, and never harms another store. It never reads or changes what has taken its path, and a salvage never counts a page as bad for that reason. README.md gives the limit, for a swap in the middle of a call.
20. An id that I saved for a commit tells me the truth about it. No checkpoint that leaves the store writable changes the next commit's id, or settles it.
21. However many checkpoints in a row fail for space, together they take at most 8 KiB and one file more than the first did. README.md gives the exception, for empty files in a task that's long out of time.
22. A checkpoint that succeeds frees as much room if its task has run out of time or been canceled. Empty files may stay until a checkpoint or an open that has time.
23. Once the disk has told a store that a part of its log is missing, it calls nothing committed that a restart can't read. It makes itself whole, or turns read-only and can still be read and moved. Recovery only succeeds if the store is then whole.
24. A lack of file handles never costs me a record. It may fail a move, but it never makes a page bad.
25. I'm only told that my folder has moved if it has. A call that can't get the handles that it needs may fail, and may turn the store read-only, but once they're free, recovery succeeds.
26. However many page files a store has, it opens writable, reads, lists, commits, checkpoints and recovers in a process that's limited to 16 open files and has only its three standard streams besides.

## Other rules
- A record is a key and a value, both of any bytes and any size. A transaction is a list of puts and deletes.
- A read-only store stays so until `recover` or a new open. `recover` settles a transaction that `commit` called unknown as failed. A new open settles it by what it finds, so it may be either, and after a read-only open `recover` may settle it as committed.
- A store that opens read-only can't vouch for the last transaction in its log. Reads show it, and `settle` says unknown until recovery, even if it was once reported as committed. Once a fence or a checkpoint follows it, it's settled.
- Such a store may also say unknown of the failed transactions since the last one that committed, though reads never show them. Each is settled once two fences or a checkpoint follow it, counting its own fence, but not one that's written on opening, for lack of space or for a missing file. Everything older is settled.
- Opening a store again takes over its device, and the old `Store` gets `:replaced` from then on. A second `Folder` on the same folder gets `:in_use`, even if both could only read. If two try at the same moment, both may get it.
- On a full disk, deleting records frees nothing until some other space is freed.
- If the disk lets files be truncated, a failed commit takes one block, for its fence, until the next checkpoint. Any number in a row that fail for space take one in all, even with checkpoints among them that fail for space too. A recovery or an opening that can't write leaves a few empty files, until one succeeds. One that runs out of handles may leave what it wrote, too.
- After a checkpoint fails for space, the next automatic one waits until the log has grown by `checkpoint_after` again, or the store is opened again. A store that's just been opened has had no checkpoint, and one that a read-only store refuses doesn't count as its last.
- With automatic checkpoints, one also follows a commit once the log has more than 64 segments. Each opening, fence or rewrite can add one.
- Durable bytes that later go bad are reported as `:damaged`, and aren't repaired. A checkpoint that needs a damaged page fails, and overwriting or deleting its records doesn't mend it. A move with salvage leaves it behind.
- The exception is damage with no good entry after it, which can't be told from a torn write, and is treated as one. That's a limit on rules 1, 2 and 4, and on 16 if no page is left either. Those entries are dropped without a warning, however many there are, as they are if the newest segment is cut short or removed. A commit that's dropped is settled as failed, and a fence that's dropped can bring back the transaction that it cut off.
- What was durable before the disk reported a missing file is still called committed, even by the call that hears of it: a commit whose automatic checkpoint does, or an open or a recovery that has just copied the last transaction.
- The store's own folder is outside rule 3: if `Folder.open` fails while it makes the folder, remove the empty folder before trying again, since the package isn't allowed to.
- An old file that can't be removed for lack of a handle isn't emptied, and stays until a later checkpoint, recovery or open.
- A commit blocks its core while it flushes. Other tasks only run while the store lists or removes files.
- A move works around I/O errors on the new device as a checkpoint does, in fresh files, and gives up at the third in a row. One that fails frees what it wrote if it can, and leaves an empty file that marks the store as unfinished.
- An id that `next_id` gave before a move, and that no commit had, is failed in the new store.
- Any fault counts toward a page's three failed reads, even a missing file, but not a folder that has moved or is unreachable, or a lack of handles, which fail the move at once. A page that reads back damaged isn't read again.
- A key that a checkpoint dropped from the start of a page reads as lost if the page before is later salvaged. That page took over its range without being rewritten, and nothing records the deletion.
- A store that opens read-only shows an acceptance of the losses whose outcome is unknown, as it shows any last transaction. So lost keys read as absent there, and are lost again if the transaction is settled as failed. Rule 16 allows that.
- A listing covers the keys from its start to its last record if it's full, and otherwise its whole span. It fails just where reading one of those keys would, with the first such key's error. So it needs no page for a key that has been put or deleted since the last checkpoint.
- A store that's been replaced fails even a listing that would be empty.
