# Reviews

## 2027-01-07, of c0d80c9
Tried, through a small caller on real files: folders and files that are renamed, replaced, removed or linked while in use; files that are cut short or have a bit flipped; a store inside another's folder; commits under a deadline; a log and a value of over 2 GiB; and 10 million records. Also 400 processes that were killed at random, whose lists and verdicts were compared with a plain map, and the model, room and salvage tests with over ten times their seeds. No list was wrong, and no failed flush or power cut broke a rule.

### Bugs, worst first
**1. If its folder is replaced, an open store destroys the store that's there now.**
- Input: `backup` is a closed store that holds `x`. Open a store in `data`, and commit `a`. Run `mv data data.old; mv backup data`. Then checkpoint, commit `b`, and end the process.
- Right: `backup`'s store still has `x`, by rules 1 and 7. The open store either goes on in the folder that it locked, or turns read-only.
- Seen: every call succeeds. `data` then opens with `a` and `b`, and `x` is gone. `data.old` opens with just `a`, and settles the id of `b`, which was reported as committed, as failed.
- The same happens if the store was opened through a symbolic link, and `ln -sfn` points that at another store.
- A second process can open the new `data` meanwhile, so two write to one folder. Its commits were reported as committed and then lost, and `data` no longer opened.
- After just `mv data data.old`, `move(salvage: true)` succeeded and lost all 1,000 records of a store whose pages were sound, and hadn't been read yet.

**2. After finding that its log is gone, a store still reports commits that no restart can read.**
- Input: on real files, commit `a` and checkpoint. With the store open, remove `00000002.log.flushstore`. Commit `b`, commit `c`, end the process, and open the store.
- Right: either `c` is there, by rule 1, or it isn't called committed and the store is read-only, by rule 6. The disk had already reported the loss, so the limit on damage that can't be noticed doesn't apply.
- Seen: `b` fails with `:disk(:missing)`, but `read_only_cause` is none, and `c` is committed. The open fails with `:disk(:missing)`, so neither `a` nor `c` can be read or moved. With a checkpoint before the process ends, both are there.

**3. Under a deadline, checkpoints free no files, and the store grows without a warning.**
- Input: a store has 1,000,000 scattered keys with values of 100 bytes, and the default options. Make 120 commits that each overwrite the same 50,000 keys, each inside `tasks.limit_waits(50ms, …)`, as a request with a time limit would. The automatic checkpoints take longer than that.
- Right: the folder holds about 127 MB, as it does with a long deadline. README.md says that a checkpoint frees the log and the old pages afterward.
- Seen: every commit succeeds and the store stays writable, but the folder holds 1.7 GB. The next open frees it. With 10 million records, a deadline of 1 s is short enough.

### For the owner to decide
Each of these was seen, and could hurt a user.
- **Opening a hard-linked copy drops the original's last commit.** Commit `a` and `b`, close the store, run `cp -al data snapshot`, and open `snapshot`. `data` then has just `a`, and settles `b` as failed. Backup tools make such copies, and README.md doesn't warn of them.
- **A listing can't get past a lost key** (the open question in NOTES.md). Going around the range, as README.md says to, also skips the records that have been put in it since.
- **Paging is slow while changes are waiting.** With 500,000 waiting, 500 lists of twenty took 7 s, so all of them would take minutes, against 0.1 s after a checkpoint. With empty values, 6 million fit in the default log, and each list took 340 ms. A read-only store can't take README.md's advice to checkpoint.
- **A read-only open shows an acceptance of the losses that then fails.** Lost keys read as absent, and as lost again after the restart. NOTES.md allows it.

These limits have been accepted already, and still hold:
- One flipped bit in the last commit, or a log that's cut short, silently drops commits and settles them as failed.
- One flipped bit earlier in the log, or a missing page file, stops the store from opening, so nothing can be salvaged.
- A change to a damaged page's records fails the next checkpoint, and turns the store read-only.
- A store that the first version made deletes a user's `20270106.log`.
