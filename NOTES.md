# Notes

## Open questions about the spec
- May a trim that fails have been made all the same, on a card for one or two files? A trim that ends part way through a block has to write zeros into a block of the take, and a cut can tear that write. So the block is first backed up in the directory. On those cards the only room for it is the old copy of the one segment, so the trim is saved first and can't be undone. The take is still whole, at one size or the other. The alternative is to refuse such trims there.
- Does that backup count as in use, for rule 8? It's taken to, as a segment does once a change has written it. It's only needed from a torn write until the repair, and a full card has nowhere for a second one.

## Rules that always hold
1. No block is lost or given out twice: the directory's runs cover the data area exactly, without overlap.
2. A take plays back as it was recorded, up to any trim, from consecutive blocks. A transfer that fails never puts wrong bytes in a take, or in what's played.
3. A new file of known size takes the smallest gap that holds it.
4. Recording over a name leaves the old take intact until the new one is closed.
5. A recording borrows part of the largest gap, and gives back what it didn't use. A full card or a full directory never stops it from being closed.
6. A flat battery costs at most the takes that weren't closed yet, even after a mount has failed.
7. The file system runs in two blocks of memory, with no heap. That's the Volume and every buffer that a call sets aside. The rest of the call frames, the caller's audio buffers, the buffer that it lends to a join and the handles of open files don't count. Decoded roots count as call frames.
8. Wear in a part of the directory that wasn't in use at mounting never costs a take.
9. Joining gaps never costs a take. Wherever the card fails or the battery dies, each closed take is there once and whole, in its old place or its new one.
10. A trim changes no other take, and never costs its own. Wherever the card fails or the battery dies, the take is whole at its old size, or at its new one with zeros after it.

## Other rules that a user would notice
- Even an empty file takes one block.
- The rest of a finished file's last block is zeros, as is all of an empty file's block. So a player that streams the blocks itself never gets leftovers.
- Of gaps that are the same size, the first is chosen. Half of an odd gap is rounded up.
- A recording borrows the first half of the largest gap. If it outgrows that loan, it takes what it needs of the gap behind it, and half of what's then left. It can't grow past another file.
- An append that doesn't fit adds nothing, and the recording stays open.
- If the card fails an append, the recording's `size` says how many bytes are safe. That can be fewer than before, by the part block that was being added to.
- `max_files` counts unfinished files too. So replacing a file needs a free place in the directory, as well as room for both takes, and a full directory refuses a retake with `:too_many_files`.
- A file that was created with a size refuses more bytes than that. It can be closed with fewer.
- A recording can't be opened, trimmed or removed by name until it's closed. Of two recordings of one name, the last to be closed wins.
- Names are compared byte for byte, so case matters.
- The room counts every gap, even one behind an open recording, and no block that's on loan. Asking for it writes nothing.
- Only a join moves a file, and it moves at most one finished take, even if the directory is full. A take's one place to go is the front of the smallest gap that holds it without its own blocks. The gap right behind an open recording is never such a place.
- A join makes the move that leaves the largest gap the largest, and of moves that tie, that of the take that comes first. If none would make the largest gap larger, it writes nothing, not even to undo a failed change or to mend a root.
- A take that moves keeps its name, size, bytes and zeros, and is still replaced by a retake that was open. A file that's open goes on from its position, and reports its new blocks after its next read.
- A join copies as many whole blocks at a time as its buffer holds, or one if that's none.
- A trim keeps a take's first bytes, from none to all of them, where they are. The blocks that it no longer needs are free at once, even if the card or the directory is full. A larger size is `:past_end`.
- A trim that's refused, or that's to the size that the take has, writes nothing, not even to undo a failed change or to mend a root. The exception is a take whose block a failed trim has left to be repaired, since the run that's returned has to be safe to stream.
- A file that's open goes stale when its take gets shorter. A retake that's open still replaces the trimmed take.
- A change that the card fails is undone. But if the card is mounted again before another change has succeeded, the change may turn out to have been made, whole. So may a trim to part of a block, with `max_files` of 1 or 2, even with no mount.
- A trim that the card fails tries at once to repair the block that it was writing. If that fails too, the next change, append or mount does it, or the next call that opens or reads that take. Such a call may write, and fails if the card does. Other takes play on.
- If that block is torn or already padded, and its backup wears out before the repair, the Volume is `:stale`. A mount then keeps every take, and leaves that one block as it is.
- Undoing a change that failed at its root may cost extra reads, even in an append that's within its loan, since rule 6 comes first. That one call syncs, reads one or both roots, and reads each segment that the failed change moved. If one of those is garbage, it reads the directory too.
- After a mount or a format has failed, each call that would change the earlier Volume's directory does its usual job, or fails with `:stale` and writes nothing. It's only refused if the failed call tried to write to the card. An append that first has to undo a failed change counts as one of those calls, and so do a join or a trim, even with nothing to do, and a call that has to repair a block.
- Listing, asking for the room, opening and playing with that Volume go by the directory that it knew. They fail with `:stale` if they need a segment that has since been reused.
- Garbage in a block of the directory that lists no run, and isn't a backup that a repair needs, never fails a call, whenever it got there, and the card still holds `max_files`. A mount doesn't look for it. A change that needs a spare segment passes over one that's garbled or can't be read, and may have to read the directory once more to find another. A garbled segment that's in use is `:damaged`.
- A change mends a copy of the root that has been torn or has worn out since the mount, or both. For the second copy, it first reads the other and writes both again.
- A mount turns a take that was never closed back into a gap. The old take of that name stays.
- A root that can't be read at all fails the call with the card's error, even if the other copy is good.
- Mounting always syncs the card. It only writes to it to drop unfinished takes, to mend one copy of the root from the other, or to repair a block that a trim was writing.
- A card with no sound root is `:damaged` if its first segment shows that it has had a file, or its second root is still recognizable. Otherwise it's `:not_formatted`.
- The directory takes about 0.8 blocks for each file that it has room for. A card can have up to 2^32 - 1 blocks, which is 2 TiB.
