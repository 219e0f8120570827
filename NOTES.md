# Notes

## Open questions about the spec
- **How much does a recording borrow?** The spec says "part of a large gap". It takes the first half of the largest one. If it fills that, it borrows more from the gap right behind it, for as long as there is one.
- **What becomes of a take that was never closed,** as when the battery dies? Its length was never written down, so the next mount turns its run back into a gap. The old take of that name stays.
- **Should files be moved to join scattered gaps?** The spec doesn't ask for it, so they never move. A file can be refused although the gaps add up to enough.

## Rules that always hold
1. No block is lost or given out twice: the directory's runs cover the data area exactly, without overlap.
2. A take plays back as it was recorded, from consecutive blocks. A transfer that fails never puts wrong bytes in a take, or in what's played.
3. A file of known size takes the smallest gap that holds it.
4. Recording over a name leaves the old take intact until the new one is closed.
5. A recording borrows part of the largest gap, and gives back what it didn't use. A full card or a full directory never stops it from being closed.
6. A flat battery costs at most the takes that weren't closed yet.
7. The file system runs in two blocks of memory, with no heap. That's the Volume and every buffer that a call sets aside. The rest of the call frames, the caller's audio buffers and the handles of open files don't count.

## Other rules that a user would notice
- Even an empty file takes one block.
- The rest of a finished file's last block is zeros, as is all of an empty file's block. So a player that streams the blocks itself never gets leftovers.
- Of gaps that are the same size, the first is chosen. Half of an odd gap is rounded up.
- A recording that outgrows its loan takes what it needs of the gap behind it, and half of what's then left. It can't grow past another file.
- An append that doesn't fit adds nothing, and the recording stays open.
- If the card fails an append, the recording's `size` says how many bytes are safe. That can be fewer than before, by the part block that was being added to.
- `max_files` counts unfinished files too. So replacing a file needs a free place in the directory, as well as room for both takes.
- A file that was created with a size refuses more bytes than that. It can be closed with fewer.
- A recording can't be opened or removed by name until it's closed. Of two recordings of one name, the last to be closed wins.
- Names are compared byte for byte, so case matters.
- A change that the card fails is undone. But if the card is mounted again before anything else is written, the change may turn out to have been made, whole.
- Mounting only writes to the card to drop unfinished takes, or to mend one copy of the root from the other.
- The directory takes about 0.8 blocks for each file that it has room for. A card can have up to 2^32 - 1 blocks, which is 2 TiB.
