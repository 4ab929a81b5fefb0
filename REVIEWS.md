# Reviews

## 2027-01-07, of c0d80c9
Tried, through a small caller on real files: folders and files that are renamed, replaced, removed or linked while in use; files that are cut short or have a bit flipped; a store inside another's folder; commits under a deadline; a log and a value of over 2 GiB; and 10 million records. Also 400 processes that were killed at random, whose lists and verdicts were compared with a plain map, and the model, room and salvage tests with over ten times their seeds. No list was wrong, and no failed flush or power cut broke a rule.

### Bugs, worst first
**1. If its folder is replaced, an open store destroys the store that's there now.**
- Input: `backup` is a closed store that holds `x`. Open a store in `data`, and commit `a`. Run `mv data data.old; mv backup data`. Then checkpoint, commit `b`, and end the process.
- Right: `backup`'s store still has `x`, by rules 1 and 7. The open store either goes on in the folder that it locked, or turns read-only.
- Seen: every call succeeds. `data` then opens with `a` and `b`, and `x` is gone. `data.old` opens with just `a`, and settles the id of `b`, which was reported as committed, as failed.
- The same happens if the store was opened through a symbolic link, and `ln -sfn` points that at another store.
- A second process can open the new `data` meanwhile, so two write to one folder. Its commits were reported as committed and then lost, and `data` no longer opened.
- After just `mv data data.old`, `move(salvage: true)` succeeded and lost all 1,000 records of a store whose pages were sound, and hadn't been read yet.

**2. After finding that its log is gone, a store still reports commits that no restart can read.**
- Input: on real files, commit `a` and checkpoint. With the store open, remove `00000002.log.flushstore`. Commit `b`, commit `c`, end the process, and open the store.
- Right: either `c` is there, by rule 1, or it isn't called committed and the store is read-only, by rule 6. The disk had already reported the loss, so the limit on damage that can't be noticed doesn't apply.
- Seen: `b` fails with `:disk(:missing)`, but `read_only_cause` is none, and `c` is committed. The open fails with `:disk(:missing)`, so neither `a` nor `c` can be read or moved. With a checkpoint before the process ends, both are there.

**3. Under a deadline, checkpoints free no files, and the store grows without a warning.**
- Input: a store has 1,000,000 scattered keys with values of 100 bytes, and the default options. Make 120 commits that each overwrite the same 50,000 keys, each inside `tasks.limit_waits(50ms, …)`, as a request with a time limit would. The automatic checkpoints take longer than that.
- Right: the folder holds about 127 MB, as it does with a long deadline. README.md says that a checkpoint frees the log and the old pages afterward.
- Seen: every commit succeeds and the store stays writable, but the folder holds 1.7 GB. The next open frees it. With 10 million records, a deadline of 1 s is short enough.

### For the owner to decide
Each of these was seen, and could hurt a user.
- **Opening a hard-linked copy drops the original's last commit.** Commit `a` and `b`, close the store, run `cp -al data snapshot`, and open `snapshot`. `data` then has just `a`, and settles `b` as failed. Backup tools make such copies, and README.md doesn't warn of them.
- **A listing can't get past a lost key** (the open question in NOTES.md). Going around the range, as README.md says to, also skips the records that have been put in it since.
- **Paging is slow while changes are waiting.** With 500,000 waiting, 500 lists of twenty took 7 s, so all of them would take minutes, against 0.1 s after a checkpoint. With empty values, 6 million fit in the default log, and each list took 340 ms. A read-only store can't take README.md's advice to checkpoint.
- **A read-only open shows an acceptance of the losses that then fails.** Lost keys read as absent, and as lost again after the restart. NOTES.md allows it.

These limits have been accepted already, and still hold:
- One flipped bit in the last commit, or a log that's cut short, silently drops commits and settles them as failed.
- One flipped bit earlier in the log, or a missing page file, stops the store from opening, so nothing can be salvaged.
- A change to a damaged page's records fails the next checkpoint, and turns the store read-only.
- A store that the first version made deletes a user's `20270106.log`.

## 2027-01-07, of fcc60de
This looked where the review above didn't, and its three bugs are still open. Tried, on simulated disks: checkpoints that fail and are tried again, saved ids, large deletions on a tight disk, 31,500 runs of the model with far more faults and far less room, and 1,500 of the room test with the cache evicted. On real files: a store's files as symbolic links, odd files beside them, a removed segment, small keys beside a large value, 300 page files, limits on open files and on a file's size, moves under a deadline, and README.md's first example and its move in a new project. No failed flush or power cut broke a rule.

### Bugs, worst first
**1. The id from `next_id` can be settled as failed though its transaction committed.**
- Input: on a simulated disk of 300,000 bytes, commit `a` with a value of 100,000 bytes. Save `id = next_id()`. Call `checkpoint()`, which fails for space and leaves the store writable. Commit `payment`, cut the power, open the store, and call `settle(id)`.
- Right: `:committed`, or else `payment` isn't there. README.md says that `next_id` gives the next commit's id, to be saved in case of a crash. No other commit, recovery or open came between, and by rule 4 the answer matches the records.
- Seen: `payment` is committed and is there, but `settle(id)` is `:failed`. That means "safe to make it again", so the caller pays twice. On real files too, such a checkpoint changes `next_id`.

**2. Trying a checkpoint again uses up the disk, until no commit fits.**
- Input: on a simulated disk of 3,000,000 bytes, commit 40 new keys, one at a time, each with a value of 50,000 bytes. Call `checkpoint()` 101 times, as a timer would, or a caller that follows README.md's advice before listings. Each fails for space. Then commit a value of one byte.
- Right: it commits. After just one such checkpoint, 861,888 bytes are free and 195 small commits fit, and the other tries stored nothing. README.md says that the store goes on taking commits, and NOTES.md gives no cost for a failed checkpoint. The owner has already had this mended for failed commits.
- Seen: each try keeps 8 KiB and a file, which leaves 42,688 bytes. The commit fails with `:no_space`, also after `recover` and after a restart. On real files, with a limit on a file's size, 2,000 tries took a folder from 5 MB to 21 MB and 2,005 files.

**3. A store of the first version is taken for an empty one if its files are symbolic links.**
- Input: copy tests/saved to `real`, run `cp -rs "$PWD/real" data`, and open `data`. Relative links to files inside `data` do the same.
- Right: it has its two records, or the open fails and changes nothing, by rule 11. It does fail for a store with today's names whose links lead out of the folder.
- Seen: it opens writable with no records, `get("paged")` is none, and ids start again. A new store has been made, which goes on hiding the old one even once the links are replaced by the files themselves. A move onto such a folder isn't refused either, against rule 12.

**4. Each read of a key just after a large value reads all of that value.**
- Input: on real files, commit `invoice/zed` with a value of 64,000,000 bytes, and twenty records under `order/ann/`, and checkpoint. Get 4,000 absent keys under `job/`, as a check before each put would. Then list twenty from `order/ann/`, 1,000 times.
- Right: milliseconds. Both together take 5 ms if that value has 64 bytes, and no answer includes it. Values may be of any size, and README.md says that a listing reads only the pages that could hold a part of its answer.
- Seen: the gets take 117 s, and the listings 30 s. With one byte of the large value damaged, that listing fails as damaged, though all twenty records are sound.

**5. Once the newest segment is removed, a dropped commit is settled as committed.**
- Input: on real files, one process commits `a` and `b`. A second commits `c`, whose id is epoch 2, number 0, and then `d`. Remove `00000002.log.flushstore`. Open the store, settle that id, commit `z`, and settle it again.
- Right: `:failed` both times. NOTES.md names this very case, and says "A commit that's dropped is settled as failed".
- Seen: `:unknown` on a writable store, and then `:committed`, since `z` is given the same id. `c` is absent, so a caller who checks its saved ids is told that it's safe.

### For the owner to decide
Each of these was seen, and could hurt a user.
- **Deleting records can fill a disk that had room.** A store has 10,000 values of 1,000 bytes, on a disk of 13,000,000, with `checkpoint_after: 200_000`. It takes 5,000 overwrites of one small key without growing. But if the first 6,000 records are deleted beforehand, later checkpoints fail for space, and the 705th overwrite fails too. Restarts make room for five more, and then none. README.md doesn't say that a checkpoint may have to write records that haven't changed.
- **A damaged page can turn the store read-only though none of its records changes.** In one page file of 1,000 such values, damage byte 900,000, and overwrite the first 600. The second checkpoint after that fails as damaged.
- **A salvage loses a sound page if the process is briefly out of file handles.** Three opens in a row that failed with `EMFILE` were enough, and the move succeeded. NOTES.md counts any fault. The store itself keeps up to 128 files open, which README.md doesn't say. With 300 page files and `ulimit -n 128`, visits, checkpoints and moves fail with "the disk reported an error".
