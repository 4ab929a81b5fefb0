# Notes

## Open questions
- Does "healthy commits still cost one flush" cover housekeeping? It's taken to mean the commit itself. The commit that fills the log is followed by a checkpoint, with flushes of its own, unless the caller turns that off and chooses the moment.
- The spec doesn't say what a record is. Here it's a key and a value, both of any bytes and any size, and a transaction is a list of puts and deletes.

## What must always hold
1. A transaction that I was told is committed is there after every restart, whole.
2. A transaction that I was told has failed never appears, not even in part.
3. A flush that succeeds is never taken as proof of an earlier one that failed, even by the next process to open the store.
4. After recovery I can learn whether an unknown transaction committed. The answer matches the records, and never changes.
5. A commit on a healthy disk costs me one flush.
6. When the store can't write, it turns read-only and says why, and I can still read my records.
