# Reviews
The five bugs below have since been fixed. The known gaps that can cost a take are in README.md's Limits.

## 2027-01-08, after trimming was added

### Bugs
All three need a block that goes on failing, while the rest of the card works. The test card has no such fault, so I used a Card of my own.

Each starts from the ticket's card: 184 blocks, formatted for 100 files, with `a` (12 blocks), `b` (30), `c` (20) and `d` (10) saved.

**1. A trim that meets one bad data block locks away every take, and the card can't even be formatted.**
- Input: every write to block 105, the tenth of `b`, fails and leaves garbage there. Record `solo`, and call `trim("b", 5000)`, which fails with the card's error.
- Right answer: at worst that block of `b` is lost. `solo` can be closed, `b` can be removed, and after a mount the other takes play. A trim "changes no other take" (the ticket, rule 10), and NOTES.md says "Other takes play on". It does let a call that repairs fail, but no owner would want that for good. Without the trim, the same card closes `solo`, mounts and plays everything.
- What it did: `append`, `close`, `save` and `remove`, even of `b`, all failed with the card's error. So did each `Volume.mount()`, and `Volume.format(100)`. Once the recorder is switched off, no take can be reached for as long as that block fails.
- The same happens with `max_files: 2` (only `a` and `b`, and block 25), even if the failed write leaves the old bytes unharmed. Mount and format also fail if the battery dies just after the trim writes block 105, and that block then can't be read, although its backup is good.

**2. So does a backup that can't be read.**
- Input: call `trim("b", 5000)`, and have the battery die just after it writes block 105. From then on, every read of block 5, the backup, fails. It lists no run, and wasn't in use at mounting.
- Right answer: the mount succeeds. NOTES.md says that if the backup wears out before the repair, "A mount then keeps every take, and leaves that one block as it is", and README.md's Limits say so too. It does that if block 5 reads as garbage.
- What it did: each `Volume.mount()` failed with the card's error, and so did `Volume.format(100)`. All four takes are out of reach, though both roots and the directory are sound. It's the same if block 5 was unreadable before the trim.

**3. A recording is lost to a directory block that has never been used, if that can't be written.**
- Input: every write to block 5 fails. Mount, save `s0` to `s3` with one byte each, record `solo`, save `mark` with one byte, append 3 bytes to `solo`, and close it.
- Right answer: it's closed. "Wear in a part of the directory that wasn't in use at mounting never costs a take" (rule 8), and 39 other segments are free.
- What it did: `close` failed with the card's error on each of three tries, and the next mount dropped `solo`.
- On the ticket's card with that fault, trimming `a`, `b` or `c` to 5,000 bytes fails each time too, though it loses nothing.

### Known gaps, for the owner to decide
README.md or NOTES.md names each of these. I saw each happen.
- **A take can be spoiled with no warning.** Cut the power as in bug 2, and garble block 5. The mount succeeds, and `b` has its old 15,360 bytes, but bytes 5,000 to 5,120 are zeros. Nothing tells the caller. README.md's Limits only mention a write that was torn, and this one wasn't.
- **A failed trim can still cut the take.** With `max_files: 2`, `trim("b", 5000)` failed with the card's error, and `b` then had 5,000 bytes. A recorder that reports "not trimmed" would be wrong.
- **A file that's kept open across a change of cards can play the other card's take.** It did so, with no error, when both cards had had the same names and sizes saved.

### What else I tried, and found right
- 20,000 random sessions of 400 steps, checked against a model of my own, with `max_files` from 1 to 30. They mixed saves, recordings, trims, joins, removals and open files with failed mounts, power cuts and torn writes. A million calls failed, many of them in a row. No closed take was lost or changed, each ended in zeros, and the runs covered the data area.
- A take that holds an image of its own card, trimmed so that the block to back up is a valid segment, with the trim and then a mount failing at each point.
- Trimming a byte at a time from 1,099 down to 0, twice to 0, and to 2^56. Names of 24 and 26 bytes that aren't ASCII, a file that's open across a trim and a mount, and a card of 2^32 - 1 blocks.
- The benchmark, whose transfers match README.md's table.

## 2027-01-08, a second look at the same code

The code hasn't changed, so the three bugs above still stand. I called the package from a program of my own, by `stet add`, with a Card of my own.

### Bugs
Neither needs a trim. Each starts from the ticket's card, as above.

**1. After a flat battery in a recording, one unwritable block locks away every closed take.**
- Input: every write to block 4 fails, and leaves it as it was. It's a directory block that has never been used. Save `s0` to `s5` with one byte each, mount, and record `solo`, all of which succeed. The battery dies. Mount again.
- Right answer: the ten closed takes play. "A flat battery costs at most the takes that weren't closed yet" (rule 6), and "Wear in a part of the directory that wasn't in use at mounting never costs a take" (rule 8). README.md only warns that such a block can stop a mount after a failed trim.
- What it did: each of three mounts failed with the card's error, so nothing could be listed or played. The takes were all still listed once block 4 worked again.
- The same happens with no bad block, if the card is write-protected after the battery dies in a recording. A write-protected card with no unfinished take mounts.
- It also happens with no recording and no power cut, if block 1, the second root, can't be written. `remove("d")` fails, and from then on so does every mount, and a format.

**2. An open recording is lost to a spare segment that can't be read.**
- Input: mount, save `s0` to `s6` with one byte each, record `solo`, append 1,024 bytes, and open `s6`. Remove `b`, `c` and `d`. Block 5 is now a spare that lists no run. From then on, every read of it fails, though writing it would cure that. Read `s6`, append 3 bytes to `solo`, and close it.
- Right answer: all three succeed. Block 5 wasn't in use at mounting (rule 8), and isn't now. NOTES.md says that garbage in such a block "never fails a call", and that a change passes over a spare "that's garbled or can't be read". All three do succeed if block 5 reads as garbage.
- What it did: the read, the append and each of four closes failed with the card's error, and the next mount dropped `solo`. Meanwhile listing, removing `s0`, and opening `s6` afresh and playing it all worked.

### More known gaps, for the owner to decide
README.md or NOTES.md names each of these, or the rule that leads to it. I saw each happen, on the ticket's card unless it says otherwise.
- **A worn block that takes a write, but doesn't keep it, costs every take.** Give the never-used block 4 a bit that's stuck at 1. Mount, save `s0` to `s6`, and remove `s6`. Every call succeeds, and the next mount is `:damaged`. Rule 8 as written rules that out, but an open question in NOTES.md counts a block as in use once a change has written it.
- **So does one flipped bit in a segment that's in use,** here in block 3. The mount is `:damaged`, and no call can get any take back.
- **One root that can't be read stops both mounting and formatting,** although the other copy is good and a write would cure it. With block 1 unreadable, an open recording can't be closed either.
- **Changing cards during a recording overwrites the other card's takes.** Record `solo` on a newly formatted card, put in the ticket's card without mounting, and append 10,240 bytes. That succeeds, and only `close` says `:stale`. After a mount, `a` and `b` play the wrong bytes with no error.
- **Saving one byte during a recording can halve its longest length.** On an empty card of 184 blocks, record `solo` and save `mark`. `solo` gets `:no_room` at 25,600 bytes, with 25,088 free just behind `mark`.
- **Two blocks of memory leaves out the stack, which needs more than that by itself.** In an optimized x86-64 build, `record` went at least 1,088 bytes deep, on top of the Volume's 832.
- **A failed trim can zero bytes with no warning, if they don't change the block's checksum.** Save 512 bytes that end in `f1 76 ec 05 01`, and trim to 507 with one glitch late in the call. The take keeps its 512 bytes, but those five are zeros. I chose the bytes; by chance it's once in 2^32.

### What else I tried, and found right
- 20,000 random sessions of 300 steps against a model of my own, with `max_files` from 1 to 40. Besides trims, joins, open handles, glitches and power cuts, they had what the first review's didn't list: 76,000 failed formats, mostly to another `max_files`, after which the earlier Volume went on, 172,000 garbled roots, and 147,000 rounds of garbage in the blocks that list no run. No closed take was lost or changed, no call was `:damaged`, and no handle played the wrong bytes or came back to life.
- README.md's two examples, built as a user would build them.
- Joining until nothing moves, among 688 takes of random sizes. The 336 joins took at most 871 reads each.
- A mount that drops 1,000 unfinished files behind 1,000 takes. It works, in 170,670 reads, which README.md's account of its cost leads one to expect.
