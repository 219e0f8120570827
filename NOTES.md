# Notes

## Open questions about the spec
- **How much does a recording borrow?** The spec says "part of a large gap". It takes the first half of the largest one. If it fills that, it borrows more from the gap right behind it, for as long as there is one.
- **What becomes of a take that was never closed,** as when the battery dies? Its length was never written down, so the next mount turns its run back into a gap. The old take of that name stays.
- **Should files be moved to join scattered gaps?** The spec doesn't ask for it, so they never move. A file can be refused although the gaps add up to enough.
- **Should a full directory allow a retake?** It's refused with `:too_many_files`, since the old take and the new each need a place. So with `max_files: 1`, a name can never be recorded over. The alternative is a spare place for retakes.
- **Should a Volume notice that something else has written to its card?** It doesn't, so the caller has to drop it on calling `mount` or `format`, even if that fails. The alternative is to read both roots before each change.
- **Should a card have an identity?** It has none, so a handle that's kept from another card, or from before a damaged one was formatted, can be taken for a live one. That happens if the same calls were made on both, and otherwise once in 2^32. The alternative is for `format` to take a random number from its caller.
- **Should a worn block of the directory be survived?** Only a garbled copy of the root is. A root that can't be read at all fails a mount or a format with the card's error. A mount doesn't check spare segments, so a rotten one fails the calls that later need it with `:damaged`, and that can be a `close`. The alternatives are to fall back on the other root, and to rebuild the spares when mounting.
- **Are decoded roots "buffers" in rule 7?** They're counted as call frames. A mount holds three, each with a 104-byte bitmap, which would take it over two blocks.

## Rules that always hold
1. No block is lost or given out twice: the directory's runs cover the data area exactly, without overlap.
2. A take plays back as it was recorded, from consecutive blocks. A transfer that fails never puts wrong bytes in a take, or in what's played.
3. A file of known size takes the smallest gap that holds it.
4. Recording over a name leaves the old take intact until the new one is closed.
5. A recording borrows part of the largest gap, and gives back what it didn't use. A full card or a full directory never stops it from being closed.
6. A flat battery costs at most the takes that weren't closed yet.
7. The file system runs in two blocks of memory, with no heap. That's the Volume and every buffer that a call sets aside. The rest of the call frames, the caller's audio buffers and the handles of open files don't count.

## Other rules that a user would notice
- Even an empty file takes one block.
- The rest of a finished file's last block is zeros, as is all of an empty file's block. So a player that streams the blocks itself never gets leftovers.
- Of gaps that are the same size, the first is chosen. Half of an odd gap is rounded up.
- A recording that outgrows its loan takes what it needs of the gap behind it, and half of what's then left. It can't grow past another file.
- An append that doesn't fit adds nothing, and the recording stays open.
- If the card fails an append, the recording's `size` says how many bytes are safe. That can be fewer than before, by the part block that was being added to.
- `max_files` counts unfinished files too. So replacing a file needs a free place in the directory, as well as room for both takes.
- A file that was created with a size refuses more bytes than that. It can be closed with fewer.
- A recording can't be opened or removed by name until it's closed. Of two recordings of one name, the last to be closed wins.
- Names are compared byte for byte, so case matters.
- A change that the card fails is undone. But if the card is mounted again before another change has succeeded, the change may turn out to have been made, whole.
- Mounting always syncs the card. It only writes to it to drop unfinished takes, or to mend one copy of the root from the other.
- A card with no sound root is `:damaged` if its first segment shows that it has had a file, or its second root is still recognizable. Otherwise it's `:not_formatted`.
- The directory takes about 0.8 blocks for each file that it has room for. A card can have up to 2^32 - 1 blocks, which is 2 TiB.
