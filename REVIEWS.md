# Reviews
The bugs below have been fixed, and the owner has settled the questions. README.md and NOTES.md say what holds today.

## 2027-01-07, of commit 516f5a2
All of this was seen on the built server, on four cores shared with the clients. M stands for `1x2 1 general 1x2 1x1`, and to *seal* a step is to BEGIN it with M and PUT a byte to each of its two workers.

### Bugs

**1. A running server destroys the sealed checkpoint in a data folder that's put in place of its own.** README.md says to keep a copy of the folder for going back. Swapping it in and then restarting is enough to lose it.
- *Input.* With `--data data`, seal `job 1 1`, stop the server, and `cp -a data data.bak`. Start it, seal `job 1 2`, and wait 3 s. Run `mv data data.new; mv data.bak data`, send nothing for 3 s, and restart the server.
- *Right answer.* `GET job 1 1 1x1 1x1 0,0 0` gives the two bytes, as it does if the restart comes at once. In that folder, step 1 was never replaced or dropped (rule 5).
- *What it did.* Within the 3 s, step 1's files were deleted from the copy, and nothing was logged. After the restart, LATEST gives `1 1` and GET says `damaged`. No copy of that step is left.
- *Through a link.* With `--data` a symbolic link, pointing it at another stopped server's folder deleted that server's sealed checkpoint in the same way.
- *Moved during a save.* Seal `job 1 1`, begin `job 1 2` and PUT its first piece. Straight away, `mv data data.old` and PUT the last piece. That should get `down`, as a BEGIN does 3 s after a move, and step 1 should stay. It got `OK`, three times out of three. Started on data.old, the server says that step 2 is `damaged` and step 1 `unknown`. The confirmed piece is in a new `data` folder that has no store.

**2. While many workers keep saving, replaced steps pile up on the disk without limit.** NOTES.md lets the disk run over the quota while a step waits to be removed. But here the excess grows with every step, so no size of disk is enough.
- *Input.* With `--quota-gib 4`, 256 workers save 16 steps of `524288x512 8 general 256x1 64x64` (2 GiB, in pieces of 2 MiB) under one name, each as soon as the last is sealed.
- *Right answer.* Disk use levels off a little above two steps, which is what README.md has the owner plan for. With 16 workers it stays at 4 GiB.
- *What it did.* The pieces took 7 GiB after 4 steps, 13 GiB after 8 and 23.5 GiB after 16, at 36 s. With 64 workers they took 19.6 GiB. The space came back 14 s after the saving stopped, and with 64 workers a pause of 2 s between steps kept it to 5 GiB.
- *ABANDON too.* Freeing 2 GiB took 3 s on a quiet server, and 17 s while another owner's 256 workers were saving.

### For the owner to decide
1. **Should a store that was cut short after a kill be refused?** Seal five steps, kill the server, and cut `state.1` in half, as an interrupted copy might. It starts, and logs at most that it removed a partial line. The sealed step is gone though its files are there, and LATEST said `unknown` in one run, and named a step that had been swept in another. After a clean stop, the same cut is refused with exit 4.
2. **Should the server refuse to start with pieces and no store?** NOTES.md says that it starts empty, and it logs a warning. But new checkpoints then take over the old ones' folders. After eight new steps the old pieces had been deleted, so putting the store back gave `damaged`. README.md doesn't mention `DATA_THERE=1`, which prevents this.
3. **Is reading blocks of one row fast enough?** README.md says "much slower". A `20000x20000 8 general` matrix (3.2 GB) saved on `512x1 1x1` took 174 s to read on `500x1 1x1`. From `32x32 64x64` to `25x40 64x64` it took 5 s.
4. **Should a repeated PUT mend a file that can't be read,** as on a bad sector? With EIO injected on reads of one piece's file, GET says `down`. So does each repeat of the PUT, and the file isn't rewritten, though the worker has the right bytes. A deleted file is mended.
5. **Should an earlier run stay shut out after an ABANDON?** NOTES.md names this gap. With `job 1 5` sealed, send `BEGIN job 2 6 M` and `ABANDON job 2 6`. A worker of attempt 1 can now seal `job 1 9`. That replaces the good step, and the live run's `BEGIN job 2 7 M` is `stale`.
6. **Is a way out needed once a mistyped attempt is sealed?** After `job 900 1` is sealed, `BEGIN job 1 2 M` is `stale` and ABANDON says `sealed`. The job has to go above 900 for good, change its name, or DROP its only checkpoint.
7. **Should README.md allow more memory for readers?** It says 640 KB for each worker. With `STET_MEMORY=200M`, 40 workers each asked for three pieces of 8 MiB, and waited 5 s before reading each. Of those, 25 were reset and 9 were told `full`. All finished with 24 GB, and 256 workers that read at once finished with 200 MB.

Already settled, and as NOTES.md says: if a confirmed piece's file is deleted before the last piece is in, a step that's `damaged` replaces the good one.

### Tried, with nothing found
- 320 random sets against a separate model, through MISSING, PUT, STATUS, SHARE and GET. They had every symmetry, sizes and blocks around 512, workers with no share, and pieces shuffled and repeated.
- The largest numbers, names and labels such as `..`, long and malformed lines, an oversized PUT, and a client that closes its sending side.
- Some 11,000 sets from two owners who use the same names, with ABANDON racing their pieces, through 50 kills of the server.
- 3,900 workers at once, 3,000 with pieces of 2 MiB, and 1,024 with those in 700 MB of memory.
- 85,000 names begun and given up by one owner. The server used 24 MB, and another owner's writes still worked afterwards.
- A data folder given by a link or a relative path, a second server on it, each of the store's main files removed or with a bit flipped, and ABANDON on both older versions' data.

A full disk and a real power loss weren't tried.

## 2027-01-07, a second review, of commit 8cece2b
The code hasn't changed since the review above, so its two bugs stand. This one looked where that didn't, again on the built server. A full, slow or failing disk was imitated by failing or delaying the server's own system calls. For a full one, a write got ENOSPC if it needed a new block past a limit.

### Bugs

**1. If the server is killed during a save and restarts on a full disk, ABANDON and DROP are refused.** No request can then free any space, so no owner can save until someone frees some by hand.
- *Input.* Seal `old 1 1` as `200x200 1 general 200x200 1x1`, so that the store has 40,000 pieces, and seal `j 1 1`. Leave 32 MiB for the store and any new pieces. After `BEGIN j 1 2 8192x51200 1 general 16x1 64x64`, 16 workers send their pieces. At the first `ERR full`, kill the server. Start it again, and send `ABANDON j 1 2`.
- *Right answer.* `OK`, and the step's files are removed. NOTES.md says "ABANDON works on a full disk, as DROP does", and README.md calls that tested. It does work if there's no restart.
- *What it did.* ABANDON and DROP got `ERR full`, three times out of three, and again after another restart. The log says that nothing can be written until 1 MB is freed, while the 1.3 MB that the store keeps in `state.room` stayed unused. The sealed step could still be read, and ABANDON worked 8 s after I added space.
- *Other ways in.* It's the same if the kill comes earlier in the save, and something else then fills the disk. With a new store, it also happened after a clean stop, when BEGINs had taken the disk's last block, though not in most such runs.

**2. While a large checkpoint is being removed, nothing that's given up after it is freed, even another owner's step.** Unlike bug 2 above, this happens on an idle server.
- *Input.* One owner seals `big 1 1` as `512x512 1 general 512x512 1x1`, and sends `DROP big`. That's 262,144 pieces, as many as in 512 GiB of doubles, which is half the default quota. After 2.5 s, another owner sends `BEGIN j 1 2 M`, PUTs one byte, and sends `ABANDON j 1 2`.
- *Right answer.* That one file is gone in about 2 s, as it is at other times. NOTES.md says that removal starts "within a few seconds", and the ticket that the space is "soon freed".
- *What it did.* The file stayed for 27 s, until all of `big` was gone. With `2000x2000` for the size and the grid, which is the most pieces allowed, it stayed for 8 minutes.

### For the owner to decide
1. **Should a restarted job be able to clear its old unfinished step from a full disk?** Once the store can't grow, `BEGIN j 2 2 M` gets `full`, although it would discard the `j 1 2` that filled the disk. ABANDON works, but needs the old attempt and step, and no request tells them. A job that uses its start time as the attempt, as README.md suggests, has to have kept that, or else DROP its good step too.
2. **Is a way needed to back up a running server?** Its log asks for a backup, and README.md doesn't say how to make one. I copied the store and `pieces` one after the other, with a step sealed and swept in between. In either order, the copy started, LATEST named a step, and GET said `damaged`. With `pieces` copied first, the copy had the whole of the earlier step, and starting on it deleted that.
3. **Is 2 minutes enough for a piece?** NOTES.md names this limit. A piece of 4 MiB that came steadily at 32 KB/s was cut off at 120 s, with no reply and nothing logged, so it could never be saved at that rate. That's about each worker's share if 3,900 send at once over one gigabit link. I tried only a single slow worker.
4. **Should the server refuse to start if `pieces` is a symbolic link?** NOTES.md rules that out, but it's the obvious way to move the pieces to a larger disk. The server starts and accepts BEGIN, and then each PUT and GET says `down`. The log gives the reason, and nothing is lost.

### Tried, with nothing found
- A full disk or a used-up disk quota with no restart, and ABANDON while 16 workers keep retrying on it. It did get `full` if the disk had under 21 MB free from the start, which the log warns of, or was already 4 MiB over its quota.
- EIO at each write, sync and rename of a save and an ABANDON, once or from then on, and then a kill. A sync that hangs for 130 s, with ABANDON racing it. A limit on file size.
- 4 million pieces in one step. It took 13 minutes to save, in 135 MB of memory, and the server restarted in 3 s. Also 776,000 pieces with `STET_MEMORY=64M`.
- 3,600 readers at once on a 4.8 GB matrix, and a GET that opens 262,144 files, which delayed other callers by 6 ms at most.
- 1,372 rounds of DROP and a new save under the same numbers, with six readers and 22 clean restarts. No piece was mixed.
- 9,000 requests sent without waiting, pieces that look like requests, CRLF, a BEGINSET sent a byte at a time, and a DROP, an ABANDON and a PUT that were cut short.
- Going back to builds of both older versions, after six kinds of change. Each kept the data or refused to start, as README.md says.
- Data folders with odd names, such as `.`, a newline or bytes that aren't UTF-8, and empty or malformed `TOKENS`.

A real full disk and a real power loss weren't tried. A trace of one PUT shows its file, its folder and its record each synced before the `OK`.
