# Notes

## Open questions about the spec
None.

## Rules that always hold
1. No block is lost or given out twice: the directory's runs cover the data area exactly, without overlap.
2. A take plays back as it was recorded, up to any trim, from consecutive blocks. A transfer that fails never puts wrong bytes in a take, or in what's played, apart from the one block that rule 9 gives up.
3. A new file of known size takes the smallest gap that holds it.
4. Recording over a name leaves the old take intact until the new one is closed.
5. A recording borrows part of the largest gap, and gives back what it didn't use. A full card or a full directory never stops it from being closed.
6. A flat battery costs at most the takes that weren't closed yet, even after a mount has failed. Wherever a join fails or is cut short, each closed take is there once and whole, in its old place or its new one.
7. The file system runs in two blocks of memory, with no heap. That's the Volume and every buffer that a call sets aside. The rest of the call frames, including decoded roots, doesn't count, and nor do the caller's buffers and handles.
8. Neither write protection nor one worn or garbled block stops a mount, or a sound take from playing, unless that block is a segment in use or a root that can't be read. A segment's block is in use from the change that writes it.
9. A trim changes no other take. Wherever the card fails or the battery dies, its own is whole at its old size, or at its new one with zeros after it. But if the block that it pads is worn, or that block's backup is worn or garbled before the repair, the take may lose that one block.
10. Two passing failures, a flat battery or a card that stops working for a while never make a block count as worn.

## Other rules that a user would notice
These are the ones that neither SPEC.md nor README.md gives.

**Files and recordings**
- Even an empty file takes one block, which is all zeros.
- Names are compared byte for byte, so case matters.
- Of gaps that are the same size, the first is chosen.
- A recording borrows the first half of the largest gap, rounded up. If it outgrows that loan, it takes what it needs of the gap behind it, and half of what's then left.
- An append that doesn't fit adds nothing, and the recording stays open. A file that was created with a size refuses more bytes than that, and can be closed with fewer.
- A recording can't be opened, trimmed or removed by name until it's closed. Of two recordings of one name, the last to be closed wins.
- The room counts every gap, even one behind an open recording, and no block that's on loan. Asking for it writes nothing.
- The directory takes about 0.8 blocks for each file that it has room for. A card can have up to 2^32 - 1 blocks, which is 2 TiB.

**Joins and trims**
- A take's one place to move to is the front of the smallest gap that holds it without its own blocks, and isn't right behind an open recording. A join makes the move that leaves the largest gap the largest, and of moves that tie, that of the take that comes first.
- A join copies as many whole blocks at a time as its buffer holds, or one if that's none.
- A trim may keep any number of a take's bytes, from none to all. A larger size is `:past_end`.
- A full directory stops neither a join nor a trim, and an open retake still replaces the take afterward.
- A join with nothing to move, and a trim that's refused or keeps every byte, write nothing, not even to undo a failed change or to mend a root. But a trim that keeps every byte first makes any repair that its take is waiting for.

**After a failure**
- If the card fails an append, the recording's `size` says how many bytes are safe. That can be fewer than before, by the part block that was being added to.
- Undoing a change that failed at its root may cost extra reads, even in an append that's within its loan, since rule 6 comes first. That one call syncs, reads one or both roots, and reads each segment that the failed change moved. If one of those is garbled, it reads the directory too.
- A trim that the card fails tries its repair at once. If that fails too, it falls to the next change, append or mount, or the next call that opens or reads that take. That call fails if the card does, unless it only opens or reads the take and the block turns out to be unharmed. Other takes play on. A repair that's given up for wear fails no call but the trim itself, and a block that can't be read is written from its backup.
- An earlier Volume is only refused with `:stale` if the failed mount or format tried to write, and then only in a call that would change the directory, undo a change or make a repair, or in a join or a trim with nothing to do. Its other calls go by the directory that it knew, and are `:stale` if they need a segment that has since been reused.
- A read-only Volume also refuses an append, a discard, and a join or a trim with nothing to do. It never tries to write.

**Bad blocks in the directory**
- A block that lists no run, and isn't a backup that a repair needs, never fails a call by being garbled, or by being unreadable until it's written. The card still holds `max_files`.
- A change may read the directory once more for each spare that it passes over. If none is sound, it fails as the last one did.
- A change mends either copy of the root, or both, if they've been garbled since the mount. For the second copy, it first reads the other and writes both again.
- A card with no sound root is `:damaged` if its first segment shows that it has had a file, or its second root is still recognizable. Otherwise it's `:not_formatted`.
