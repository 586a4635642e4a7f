# Checkpoint for Any Worker Count

This TCP server collects a huge matrix from parallel workers, and hands it back divided for a different number of workers. It's for people who run long calculations on a cluster, as in quantum chemistry, where a job often has to restart on other computers than it ran on.

Workers send their pieces in any order, each with a checksum, and a transfer resumes after a crash on either side. When all of a step is in, the server *seals* it as the checkpoint to restart from, and only then lets the previous one go. A step may be one matrix or a set of them. Of a symmetric matrix, the server stores one triangle and supplies the other.

## Trying it
These commands start a server and run examples/worker.py, which is also a whole client that you can copy.

    stet build
    TOKEN=$(python3 -c 'import secrets; print(secrets.token_hex(16))')
    TOKENS=me:$TOKEN tmp/main --listen 127.0.0.1:9000 --data data &
    sleep 1; python3 examples/worker.py 9000 $TOKEN

Six workers save one triangle of a 5 by 5 matrix, and two restart with whole rows of it. The client prints this, and then does the same for a set of two matrices:

    after worker 0,0 saving 4 15
    after worker 0,1 saving 7 15
    after worker 0,2 saving 9 15
    after worker 1,0 saving 12 15
    after worker 1,1 saving 14 15
    after worker 1,2 sealed
    restarting worker 0,0
      row 0:  0 10 20 30 40
      row 1: 10 11 21 31 41
      row 4: 40 41 42 43 44
    restarting worker 1,0
      row 2: 20 21 22 32 42
      row 3: 30 31 32 33 43

Stop the server with `kill $!`. On a first start, it logs three warnings:
- Two say that the data folder had no store, so a new one was created. That's expected once. From then on, set `DATA_THERE=1`, and the server will refuse to start if its data is missing.
- One says that there's no backup, and suggests `stet deploy backup`, which copies a running store. **Don't rely on that,** since the pieces are kept outside the store. To make a backup, stop the server and copy its whole data folder. `BACKUP_SENT=none` turns this warning off.

In this exchange, the two letters of a 1 by 2 matrix are saved for two workers, and read back for one. The client's lines have `>` and the server's have `<`. A piece's bytes come after their line, with no newline of their own.

    > AUTH your-token
    < OK
    > BEGIN tiny 1 7 1x2 1 general 1x2 1x1
    < OK
    > PUT tiny 1 7 0,0 0 1 1014381974
    > a
    < OK
    > PUT tiny 1 7 0,1 0 1 1847836553
    > b
    < OK
    > LATEST tiny
    < OK 1 7 1x2 1 general
    > GET tiny 1 7 1x1 1x1 0,0 0
    < OK 2 3527542506
    < ab

## Workers and pieces
The layout is ScaLAPACK's block-cyclic one, and everything counts from 0. With the grid `PxQ` and blocks of `MxN`, the element (i, j) belongs to the worker `p,q`, where p = i / M mod P and q = j / N mod Q. If your first block isn't on `0,0`, count the workers from the one that has it.

A worker's local array is cut into *pieces* of 512 by 512 elements, or fewer at its edges. They're numbered down the array, and then across. A piece's bytes are its elements, column by column.

When a `lower` or `upper` matrix is saved, each column of a piece leaves out the elements that are beyond the whole matrix's diagonal. A piece that's left empty needn't be sent. A piece that's read back is always whole.

## The protocol
A request is a line of words with single spaces between them. The reply is a line, `OK …` or `ERR reason`. CHECKPOINT stands for three words, `name attempt step`. Give each start of a job a higher attempt number, such as the time at which it started, taken once and shared among its workers. A scheduler's job id won't do if a requeued job keeps it, as in Slurm, since the two runs' pieces would then be mixed.

| Request | Reply | Meaning |
|-|-|-|
| `AUTH token` | `OK` | This comes first on each connection. |
| `BEGIN CHECKPOINT ROWSxCOLUMNS element_bytes symmetry PxQ MxN` | `OK` | Any or all of the workers send it. The symmetry is `general`, `lower` or `upper`. |
| `BEGINSET CHECKPOINT label ROWSxCOLUMNS element_bytes symmetry PxQ MxN …` | `OK` | This begins a set of 1 to 64 matrices, each with a label of its own, in any order. |
| `MISSING CHECKPOINT p,q from` | `OK piece …` | This lists up to 1,000 of the worker's unsent pieces, from that number on. |
| `PUT CHECKPOINT p,q piece size crc`, then the bytes | `OK` | The piece is on disk. The last one seals the checkpoint. |
| `STATUS CHECKPOINT` | `OK saving saved total` or `OK sealed` | The counts are of elements. |
| `LATEST name` | `OK attempt step ROWSxCOLUMNS element_bytes symmetry` | This names the sealed checkpoint. For a set, the last three words come once for each matrix, after its label, in byte order of labels. |
| `SHARE CHECKPOINT PxQ MxN p,q` | `OK ROWSxCOLUMNS pieces` | This describes a worker's local array under a new layout. |
| `GET CHECKPOINT PxQ MxN p,q piece` | `OK size crc`, then the bytes | This reads one piece of that array. |
| `ABANDON CHECKPOINT` | `OK` | This gives up that unfinished step, with all of its matrices. |
| `DROP name` | `OK` | This deletes all that's saved under the name. |

`crc` is zlib's CRC-32, in decimal, of the request's words followed by the piece's bytes. For PUT the words end with `size`, and for GET with `piece`, with no space or newline after them.

If a reply is lost, send the request again. Sending a piece again also mends its file if that's damaged or missing. If the disk can't read the file, PUT and GET both say `down`.

To restart, have one worker ask for `LATEST` and tell the others, so that they all use the same checkpoint and layout.

### Sets
If a restart needs several matrices from the same step, begin them with one BEGINSET. MISSING, PUT, SHARE and GET then take `name/label` in place of the name, and work on that matrix as on a single one. Each has its own shape and layout, and may be read under any other.

The last piece of the whole set seals all of its matrices at once. Until then none can be read, and the previous step stays whole. The new step then replaces all of the previous one, so a matrix that it lacks is gone. Labels and shapes may change from step to step, and a name may go from a single matrix to a set, or back.

`STATUS` counts the whole set, or with `name/label` that matrix alone. Either way it says `saving` until the set is sealed, even if the two counts are equal. BEGIN, BEGINSET, LATEST, ABANDON and DROP take no label on the name. All of a set counts toward the quota from its BEGINSET on.

### Giving up a step
If a save goes wrong halfway, any worker may send ABANDON. The step stops counting toward the quota at once, its space is soon freed, and STATUS, MISSING, PUT, SHARE and GET say `unknown` for it. The sealed step stays. The job can go on to a later step with the same attempt, or with its own lower attempt if the step had a mistaken one.

A BEGIN or a BEGINSET with the very same attempt and step is `stale` from then on, so that a slow worker can't bring the step back. To save that step after all, use a higher attempt.

Take care with attempts:
- After ABANDON, only the sealed step keeps earlier attempts out. A live worker of an earlier run can then begin a later step, and seal it over your good one. So make sure that the earlier run has stopped.
- Once a mistyped attempt is sealed, it can't be given up. The job then needs a higher attempt, or another name.
- An earlier step never replaces a later one, even from a new attempt. To start over, drop the name or use another.

If ABANDON and the last piece arrive together, either the PUT gets `OK` and ABANDON gets `sealed`, or ABANDON gets `OK` and the PUT gets `unknown`. A second ABANDON gets `unknown`, so expect that if several workers send it, or if you repeat it after a lost reply.

### Errors and limits
| Reason | Meaning |
|-|-|
| `denied`, `bad` | The token is wrong, or the line isn't a valid request. The connection is closed. |
| `mismatch` | That checkpoint was begun with other matrices, labels or layouts. |
| `stale` | That step is no later than the sealed one, or it has been given up, or a later attempt or step has been begun. |
| `busy` | An earlier step of this attempt isn't sealed yet. Wait, or give it up with ABANDON or a higher attempt. |
| `unknown` | There's no such checkpoint. It may have been replaced, given up or dropped. Or the step has no such label, or is a set and the request needs a label. |
| `unsealed` | It can't be read yet, as it or another matrix of its set is incomplete. |
| `sealed` | The step is complete, so it can't be given up. |
| `outside` | The layout has no such worker or piece. |
| `checksum`, `size` | The piece doesn't match its checksum, or isn't the size that the layout gives it. |
| `conflict` | The piece has been saved with other bytes, which are kept. |
| `damaged` | A file no longer holds what was saved. |
| `full` | The quota, the disk or the server's memory is full. If there's no room for the connection or for its piece, it's closed too, so connect again later. |
| `down` | The disk failed. The request may or may not have taken effect. |

A matrix may have 16,777,216 rows and columns, a grid 65,536, and an element 1 to 32 bytes. A name is up to 128 letters, digits, `-`, `_` and `.`, and a label is up to 32 of them. If a piece takes over two minutes to arrive, its connection is closed with no reply. NOTES.md has the limits that few jobs meet.

## Running a server
`TOKENS` lists `owner:token` pairs, with commas between them. Each owner has their own checkpoints, and may keep `--quota-gib` of elements (1,024 by default). Leave room for two steps, since the old one is kept while the new one arrives. The traffic isn't encrypted, so keep it on the cluster's own network.

For each worker that's connected at once, allow 5 file descriptors (`ulimit -Hn`) and 640 KB of memory. A slow reader needs memory for whole pieces beyond that, at up to 8 MiB each, and may be told `full` or be cut off if there isn't enough.

On four cores shared with the clients, 64 workers saved a symmetric matrix of 10 GB in 12 s, and 35 read it back whole in 41 s. The server used under 200 MB. Blocks of a single element on a large grid are much slower to read, since each piece is then gathered from many files.

### The data folder
Each piece is a file in the folder `pieces`, and has a *record* in the *store*, which is the files `state.*`. Neither is of any use without the other. Only a stopped server's folder can be copied as a backup. A copy of a running one may be `damaged`, or refuse to start.

`pieces` can't be a symbolic link, or every PUT and GET says `down`. To use a larger disk, move the whole data folder, which may be given by a link.

### How much disk to allow
Allow for the most that all owners' checkpoints ever come to at once, counting each unfinished one in full. That's two steps of each job, and never more than the sum of the quotas. Add 10 KB for each of their pieces and matrices, one piece for each worker that's saving, and 64 MiB for the store and the reserve. Files that can't be removed take more. They're logged and tried again, and no save waits for them.

That's enough however long the jobs go on. While discarded steps are being removed, a step that was begun after them only takes space as fast as it's freed, so its PUTs may be slower.

### A full disk
ABANDON, DROP, and a BEGIN or a BEGINSET whose higher attempt displaces an unfinished step all work on a full disk, even after a crash. The space is free a few seconds later, and a PUT may get `full` until then.

For that, the server keeps a file named `reserve`, which is 4 MiB larger than the store, rounded up to a MiB. That's 5 MiB at first, and about 7 MiB with 40,000 pieces. A PUT gets `full` unless the reserve is whole. It can't help if the disk was full before there was a reserve, if another program takes the space while the server starts, or if the file system doesn't really set space aside, as ZFS doesn't. Then free some by hand, and restart the server.

### Moving the data folder
A running server keeps to the folder that it started on, even if that's renamed or another is put in its place. It can still be read from, but within a moment requests that write get `down`, and the log says why. Put the folder back, or restart the server.

Two things aren't covered, and either can lose a checkpoint:
- Don't move the folder or its contents while the server is starting, before it prints `listening`. The server exits if it notices.
- Don't copy files into a running server's folder, as `cp` or `rsync` would. It takes those pieces for its own, and removes any that it has replaced or dropped.

### If the store is lost
The server refuses to start, with exit code 4, if there are pieces and no store, or pieces of a checkpoint that the store has never known. It touches no piece, and names their folders. To go on, do one of these:
- Replace all of the `state.*` files with the right ones, or the whole data folder with a backup.
- Give those checkpoints up, by moving the folders that it names out of `pieces` for good. They can't be read without their records. If GET then says `damaged` of an older step, DROP that name.

Some losses can't be noticed:
- If the store has lost only records from after the last step was begun, it starts. Confirmed pieces are then missing, an ABANDON or a DROP is undone, and a sealed step is unfinished again. LATEST may name the step before it, which is `damaged` if it has been removed. Pieces that have no record are removed once their step is discarded.
- The same goes if the later checkpoints have no pieces on disk. So a folder that has lost everything starts empty, unless you set `DATA_THERE=1`.
- Another server's store passes if it has begun as many matrices as this one, and the server then removes the pieces that it has no use for.
- A missing piece is only found by a GET, or by sending it again.

### Upgrading
The data folders of all earlier versions still open, with their sealed and unfinished steps. Leave room for the reserve if your version had none.

Copy the folder first if you may want to go back. A version without sets won't open it once a checkpoint has been saved in it, and one without ABANDON won't once a step has been given up.

## What's proved
These hold for each matrix of a set too. The proofs assume that the store and the file system work as they say, and that nothing else changes the data folder. The records are proved to be consistent when they're new and after each change, but that isn't checked when a store is opened or upgraded. [What's only tested](#whats-only-tested) lists the jobs around these that no proof covers.

**Layouts**
- Under any layout, each row and each column has exactly one place among the workers' pieces, which is where the block-cyclic definition puts it. Each piece has exactly one worker and number.
- Of each mirrored pair of elements exactly one is stored, and a worker is expected to send exactly the stored elements of each piece.

**Bit for bit**
- If a piece's file was written correctly and hasn't changed, a column that's read from it is the one that was saved.
- If the columns that GET reads hold what was sent, every element that it builds has the bits that were sent for it or for its mirror, under any two layouts.
- GET uses the sealed checkpoint and the layout that were named, and opens only the files that were recorded for that checkpoint.

**Saving and sealing**
- A BEGIN or a BEGINSET that succeeds has begun the matrices that it named. A new step starts with no elements counted, and discards an unfinished one only if its attempt is later.
- A piece is recorded only after its file has been saved with the request's bytes, and only toward the name, label, attempt, step, worker and number that the request gave. It's counted once, and changes no other matrix's pieces or count.
- A PUT that has any bytes succeeds only once the piece is recorded, and only after that request has saved its bytes or compared them with the file.
- A step is sealed when every piece that workers have to send for all of its matrices is recorded, and not before. GET refuses each matrix until then. The files aren't read again before sealing, so GET may still find one `damaged`.
- Each matrix is found by its own label, and has its step's attempt and number. Two requests reach the same pieces only if they have the same owner, name, label, attempt and step.
- MISSING works out exactly the pieces that have no record, up to its limit.

**Giving up a step**
- ABANDON discards only the owner's unfinished step that it names, and succeeds only after the store has saved that. Every other step keeps its pieces.
- Naming the sealed step is refused as `sealed`, and one that isn't there as `unknown`. Those refusals change nothing.
- Until its name is dropped, a step that was given up can't be begun again or sealed, and looking it up gives `unknown`. It keeps no other attempt or step from being begun.

**Keeping the sealed checkpoint**
- A sealed step is taken away only when a later step is sealed in its place, or when its owner drops the name. The records of a sealed or an unfinished step's pieces never change.
- The sweeper, which frees space in the background, removes a step's files only after the store has said that no name has it any more. It never waits for a write to the store to do so.
- A running server removes no other piece's file but a refused upload's, once the store has said that the piece was recorded with other bytes. Keeping the reserve changes only the file `reserve`.

**Owners**
- A request runs only after a token has been accepted, and as that token's owner.
- Neither another owner's request nor the sweeper changes the records of an owner's checkpoints.
- Only the owner's own checkpoints decide the answers to STATUS, MISSING, LATEST and SHARE, whether an ABANDON is refused, and whether a PUT or a GET is refused before it uses a file.
- The same goes for whether a BEGIN or a BEGINSET is refused, apart from the quota. No other owner's checkpoint counts toward that.
- That leaves out how long a reply takes, a PUT or a GET that's overtaken by another request, and `full` or `down` from the disk and the memory, which all owners share.

**Parsing**
- No line can make the parser panic.

## What's checked as it runs
Each piece's checksum is checked as it arrives, and each column's as it's read from disk. The store also refuses any change that would alter a piece that's in use, put anything but a later step in a sealed one's place, or turn back the counter of ids. Those three rules are proved too.

## What's only tested
The proofs cover the code that decides each request. These jobs around it are only tested:
- Requests are parsed correctly and valid ones are accepted, tokens are checked, and each answer reaches the worker as the right `OK` or `ERR`.
- A piece's file gets the right name and contents, and the separate proofs above join up, so that workers get back the same bits from end to end.
- STATUS, LATEST and SHARE report the right values, and SHARE refuses an unsealed step.
- A repeated piece is refused if any of its bytes differ, and otherwise mends a damaged file.
- The quota is added up correctly, follows `--quota-gib`, counts all of a set, and stops counting a step that's given up.

So is the way that the whole server behaves:
- Two owners each get the replies that a model gives for that owner alone.
- Workers, owners and the sweeper can race, and just one of ABANDON and the last piece takes effect.
- The sealed step, confirmed pieces and what ABANDON replied all survive a crash, a power loss or a bad disk at each write.
- Discarded steps and refused uploads do get removed. Neither a large removal nor a file that can't be removed holds up another, and jobs that keep saving stay within the disk that's allowed above.
- DROP, ABANDON and a higher attempt free a full disk, even after a crash.
- The server starts after any crash and on older versions' data, and refuses to start on pieces whose records are lost. Starting touches no piece.
- A server whose folder is moved or replaced changes no other folder, and the machine's other users can't read its files.
- All the workers that are let in can save at once, and the rest are told that the server is full.
- Slow and idle connections are closed, and a shutdown confirms the PUTs that are waiting for a short removal.
