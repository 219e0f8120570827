# Reviews

## 2027-01-08, after trimming was added

### Bugs
All three need a block that goes on failing, while the rest of the card works. The test card has no such fault, so I used a Card of my own.

Each starts from the ticket's card: 184 blocks, formatted for 100 files, with `a` (12 blocks), `b` (30), `c` (20) and `d` (10) saved.

**1. A trim that meets one bad data block locks away every take, and the card can't even be formatted.**
- Input: every write to block 105, the tenth of `b`, fails and leaves garbage there. Record `solo`, and call `trim("b", 5000)`, which fails with the card's error.
- Right answer: at worst that block of `b` is lost. `solo` can be closed, `b` can be removed, and after a mount the other takes play. A trim "changes no other take" (the ticket, rule 10), and NOTES.md says "Other takes play on". It does let a call that repairs fail, but no owner would want that for good. Without the trim, the same card closes `solo`, mounts and plays everything.
- What it did: `append`, `close`, `save` and `remove`, even of `b`, all failed with the card's error. So did each `Volume.mount()`, and `Volume.format(100)`. Once the recorder is switched off, no take can be reached for as long as that block fails.
- The same happens with `max_files: 2` (only `a` and `b`, and block 25), even if the failed write leaves the old bytes unharmed. Mount and format also fail if the battery dies just after the trim writes block 105, and that block then can't be read, although its backup is good.

**2. So does a backup that can't be read.**
- Input: call `trim("b", 5000)`, and have the battery die just after it writes block 105. From then on, every read of block 5, the backup, fails. It lists no run, and wasn't in use at mounting.
- Right answer: the mount succeeds. NOTES.md says that if the backup wears out before the repair, "A mount then keeps every take, and leaves that one block as it is", and README.md's Limits say so too. It does that if block 5 reads as garbage.
- What it did: each `Volume.mount()` failed with the card's error, and so did `Volume.format(100)`. All four takes are out of reach, though both roots and the directory are sound. It's the same if block 5 was unreadable before the trim.

**3. A recording is lost to a directory block that has never been used, if that can't be written.**
- Input: every write to block 5 fails. Mount, save `s0` to `s3` with one byte each, record `solo`, save `mark` with one byte, append 3 bytes to `solo`, and close it.
- Right answer: it's closed. "Wear in a part of the directory that wasn't in use at mounting never costs a take" (rule 8), and 39 other segments are free.
- What it did: `close` failed with the card's error on each of three tries, and the next mount dropped `solo`.
- On the ticket's card with that fault, trimming `a`, `b` or `c` to 5,000 bytes fails each time too, though it loses nothing.

### Known gaps, for the owner to decide
README.md or NOTES.md names each of these. I saw each happen.
- **A take can be spoiled with no warning.** Cut the power as in bug 2, and garble block 5. The mount succeeds, and `b` has its old 15,360 bytes, but bytes 5,000 to 5,120 are zeros. Nothing tells the caller. README.md's Limits only mention a write that was torn, and this one wasn't.
- **A failed trim can still cut the take.** With `max_files: 2`, `trim("b", 5000)` failed with the card's error, and `b` then had 5,000 bytes. A recorder that reports "not trimmed" would be wrong.
- **A file that's kept open across a change of cards can play the other card's take.** It did so, with no error, when both cards had had the same names and sizes saved.

### What else I tried, and found right
- 20,000 random sessions of 400 steps, checked against a model of my own, with `max_files` from 1 to 30. They mixed saves, recordings, trims, joins, removals and open files with failed mounts, power cuts and torn writes. A million calls failed, many of them in a row. No closed take was lost or changed, each ended in zeros, and the runs covered the data area.
- A take that holds an image of its own card, trimmed so that the block to back up is a valid segment, with the trim and then a mount failing at each point.
- Trimming a byte at a time from 1,099 down to 0, twice to 0, and to 2^56. Names of 24 and 26 bytes that aren't ASCII, a file that's open across a trim and a mount, and a card of 2^32 - 1 blocks.
- The benchmark, whose transfers match README.md's table.
