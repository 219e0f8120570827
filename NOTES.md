# Notes

## Open questions about the spec
None.

## Rules that always hold
1. No block is lost or given out twice: the directory's runs cover the data area exactly, without overlap.
2. A take plays back as it was recorded, up to any trim, from consecutive blocks. A transfer that fails never puts wrong bytes in a take, or in what's played, apart from the one block that rule 10 gives up.
3. A new file of known size takes the smallest gap that holds it.
4. Recording over a name leaves the old take intact until the new one is closed.
5. A recording borrows part of the largest gap, and gives back what it didn't use. A full card or a full directory never stops it from being closed.
6. A flat battery costs at most the takes that weren't closed yet, even after a mount has failed.
7. The file system runs in two blocks of memory, with no heap. That's the Volume and every buffer that a call sets aside. The rest of the call frames, the caller's audio buffers, the buffer that it lends to a join and the handles of open files don't count. Decoded roots count as call frames.
8. Neither write protection nor one worn block stops a mount, or a sound take from playing, unless that block is a segment in use or a root that can't be read. A segment's block is in use from the change that writes it. So is a trim's backup until its repair, and losing that costs at most the block that it was for.
9. Joining gaps never costs a take. Wherever the card fails or the battery dies, each closed take is there once and whole, in its old place or its new one.
10. A trim changes no other take. Wherever the card fails or the battery dies, its own is whole at its old size, or at its new one with zeros after it. But if the block that it pads or that block's backup has worn out, the take may lose that one block.
11. Two passing failures, a flat battery or a card that stops working for a while never make a block count as worn.

## Other rules that a user would notice
- Even an empty file takes one block.
- The rest of a finished file's last block is zeros, as is all of an empty file's block. So a player that streams the blocks itself never gets leftovers.
- Of gaps that are the same size, the first is chosen. Half of an odd gap is rounded up.
- A recording borrows the first half of the largest gap. If it outgrows that loan, it takes what it needs of the gap behind it, and half of what's then left. It can't grow past another file.
- An append that doesn't fit adds nothing, and the recording stays open.
- If the card fails an append, the recording's `size` says how many bytes are safe. That can be fewer than before, by the part block that was being added to.
- `max_files` counts unfinished files too. So replacing a file needs a free place in the directory, as well as room for both takes, and a full directory refuses a retake with `:too_many_files`.
- A file that was created with a size refuses more bytes than that. It can be closed with fewer.
- A recording can't be opened, trimmed or removed by name until it's closed. Of two recordings of one name, the last to be closed wins.
- Names are compared byte for byte, so case matters.
- The room counts every gap, even one behind an open recording, and no block that's on loan. Asking for it writes nothing.
- Only a join moves a file, and it moves at most one finished take, even if the directory is full. A take's one place to go is the front of the smallest gap that holds it without its own blocks. The gap right behind an open recording is never such a place.
- A join makes the move that leaves the largest gap the largest, and of moves that tie, that of the take that comes first. If none would make the largest gap larger, it writes nothing, not even to undo a failed change or to mend a root.
- A take that moves keeps its name, size, bytes and zeros, and is still replaced by a retake that was open. A file that's open goes on from its position, and reports its new blocks after its next read.
- A join copies as many whole blocks at a time as its buffer holds, or one if that's none.
- A trim keeps a take's first bytes, from none to all of them, where they are. The blocks that it no longer needs are free at once, even if the card or the directory is full. A larger size is `:past_end`.
- A trim that's refused, or that's to the size that the take has, writes nothing, not even to undo a failed change or to mend a root. The exception is a take whose block a failed trim has left to be repaired, since the run that's returned has to be safe to stream.
- A file that's open goes stale when its take gets shorter. A retake that's open still replaces the trimmed take.
- A change that the card fails is undone. But if the card is mounted again before another change has succeeded, the change may turn out to have been made, whole. So may a trim to part of a block, with `max_files` of 1 or 2, even with no mount.
- A trim that the card fails tries at once to repair the block that it was writing. If that fails too, the next change, append or mount does it, or the next call that opens or reads that take. Such a call may write, and fails if the card does, unless it only opens or reads the take and the block turns out to be unharmed. Other takes play on.
- If that block is torn or already padded, and its backup is garbled or unreadable before the repair, the Volume is `:stale`. A mount then keeps every take, and leaves that one block as it is.
- A repair that can't write its block, or its backup, is given up, and the call goes on. Only the trim itself fails for that. A block that can't be read is written from its backup.
- Undoing a change that failed at its root may cost extra reads, even in an append that's within its loan, since rule 6 comes first. That one call syncs, reads one or both roots, and reads each segment that the failed change moved. If one of those is garbage, it reads the directory too.
- After a mount or a format has failed, each call that would change the earlier Volume's directory does its usual job, or fails with `:stale` and writes nothing. It's only refused if the failed call tried to write to the card. An append that first has to undo a failed change counts as one of those calls, and so do a join or a trim, even with nothing to do, and a call that has to repair a block.
- Listing, asking for the room, opening and playing with that Volume go by the directory that it knew. They fail with `:stale` if they need a segment that has since been reused.
- A block of the directory that lists no run, and isn't a backup that a repair needs, never fails a call by being garbled, whenever that happened, and the card still holds `max_files`. One that can't be read until it's written is the same. A mount doesn't look for them. A garbled segment that's in use is `:damaged`.
- A change that needs a spare segment passes over one that's garbled, can't be written or doesn't read back, and may have to read the directory once more for each that it tries. If none is sound, it fails as the last one did.
- A change mends a copy of the root that has been torn or has worn out since the mount, or both. For the second copy, it first reads the other and writes both again.
- A mount that can write turns a take that was never closed back into a gap. The old take of that name stays.
- A read-only Volume refuses an append, a close or a discard, and a join or a trim even with nothing to do. It writes nothing, even once the card could be written again.
- A root that can't be read at all fails the call with the card's error, even if the other copy is good.
- Mounting always syncs the card. It only tries to write to it to drop unfinished takes, to mend one copy of the root from the other, or to repair a block that a trim was writing.
- A card with no sound root is `:damaged` if its first segment shows that it has had a file, or its second root is still recognizable. Otherwise it's `:not_formatted`.
- The directory takes about 0.8 blocks for each file that it has room for. A card can have up to 2^32 - 1 blocks, which is 2 TiB.
