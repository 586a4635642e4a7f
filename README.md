# Checkpoint for Any Worker Count

A TCP server that collects a huge matrix from parallel workers, and hands it back divided for a different number of workers. Pieces carry checksums and may come in any order, and a transfer resumes after a crash on either side. Of a symmetric matrix it stores one triangle, and supplies the other. Several matrices can be sealed together as one step.

    stet build
    TOKEN=$(python3 -c 'import secrets; print(secrets.token_hex(16))')
    TOKENS=me:$TOKEN tmp/main --listen 127.0.0.1:9000 --data data &
    sleep 1; python3 examples/worker.py 9000 $TOKEN

That saves a small matrix from six workers and restarts on two, and then does the same with a set of two matrices. examples/worker.py is also a whole client to copy from.

`TOKENS` lists `owner:token` pairs, with commas between them. Each owner has their own checkpoints, and may keep `--quota-gib` of elements (1,024 by default). Leave room for two steps, since the old one is kept while the new one arrives. The disk needs a little more, as [The data folder](#the-data-folder) says. The traffic isn't encrypted, so keep it on the cluster's own network.

For each worker that's connected at once, allow 5 file descriptors (`ulimit -Hn`) and 640 KB of memory. A slow reader needs memory for whole pieces beyond that, at up to 8 MiB each, and may be told `full` or be cut off if there isn't enough.

## Workers and pieces
The layout is ScaLAPACK's block-cyclic one, and everything counts from 0. With the grid `PxQ` and blocks of `MxN`, the element (i, j) belongs to the worker `p,q`, where p = i / M mod P and q = j / N mod Q. If your first block isn't on `0,0`, count the workers from the one that has it.

A worker's local array is cut into *pieces* of 512 by 512 elements, or fewer at its edges. They're numbered down the array, and then across. A piece's bytes are its elements, column by column.

When a `lower` or `upper` matrix is saved, each column of a piece leaves out the elements that are beyond the whole matrix's diagonal. A piece that's left empty needn't be sent. A piece that's read back is always whole.

## The protocol
A request is a line of words with single spaces between them. The reply is a line, `OK …` or `ERR reason`. CHECKPOINT stands for three words, `name attempt step`. Give each start of a job a higher attempt number, such as the time at which it started, taken once and shared among its workers. A scheduler's job id won't do if a requeued job keeps it, as in Slurm, since the two runs' pieces would then be mixed.

| Request | Reply | |
|-|-|-|
| `AUTH token` | `OK` | Comes first on each connection. |
| `BEGIN CHECKPOINT ROWSxCOLUMNS element_bytes symmetry PxQ MxN` | `OK` | Any or all of the workers send it. The symmetry is `general`, `lower` or `upper`. |
| `BEGINSET CHECKPOINT label ROWSxCOLUMNS element_bytes symmetry PxQ MxN …` | `OK` | The same for a set of 1 to 64 matrices, each with a label of its own, in any order. |
| `MISSING CHECKPOINT p,q from` | `OK piece …` | The worker's unsent pieces from that number on, 1,000 at most. |
| `PUT CHECKPOINT p,q piece size crc`, then the bytes | `OK` | The piece is on disk. The last one seals the checkpoint. |
| `STATUS CHECKPOINT` | `OK saving saved total` or `OK sealed` | The counts are of elements. |
| `LATEST name` | `OK attempt step ROWSxCOLUMNS element_bytes symmetry` | The sealed checkpoint. For a set, the last three words come once for each matrix, after its label, in byte order of labels. |
| `SHARE CHECKPOINT PxQ MxN p,q` | `OK ROWSxCOLUMNS pieces` | A worker's local array under a new layout. |
| `GET CHECKPOINT PxQ MxN p,q piece` | `OK size crc`, then the bytes | One piece of that array. |
| `ABANDON CHECKPOINT` | `OK` | Gives up that unfinished step, whether it's a single matrix or a whole set. |
| `DROP name` | `OK` | Deletes all that's saved under the name. |

`crc` is zlib's CRC-32, in decimal, of the request's words followed by the piece's bytes. For PUT the words end with `size`, and for GET with `piece`, with no space or newline after them.

A piece has two minutes to arrive. After that, its connection is closed with no reply.

Sending a piece again mends its file if that's damaged or missing, but not if the disk can't read it. Then PUT and GET both say `down`.

If a reply is lost, send the request again. To restart, have one worker ask for `LATEST` and tell the others, so that they all use the same checkpoint and layout.

### Sets
If a restart needs several matrices from the same step, begin them with one BEGINSET. MISSING, PUT, SHARE and GET then take `name/label` in place of the name, and work on that matrix as on a single one. Each has its own shape and layout, and may be read under any other.

The last piece of the whole set seals all of its matrices at once. Until then none can be read, and the previous step stays whole. The new step then replaces all of the previous one, so a matrix that it lacks is gone. Labels and shapes may change from step to step, and a name may go from a single matrix to a set, or back.

`STATUS` counts the whole set, or with `name/label` that matrix alone. Either way it says `saving` until the set is sealed, even if the two counts are equal. BEGIN, BEGINSET, LATEST, ABANDON and DROP take no label on the name. All of a set counts toward the quota from its BEGINSET on.

### Giving up a step
If a save goes wrong halfway, any worker may send ABANDON. The step stops counting toward the quota at once, its space is soon freed, and STATUS, MISSING, PUT, SHARE and GET say `unknown` for it. The sealed step stays. The job can go on to a later step with the same attempt, or with its own lower attempt if the step had a mistaken one.

A BEGIN or a BEGINSET with the very same attempt and step is `stale` from then on, so that a slow worker can't bring the step back. To save that step after all, use a higher attempt.

Take care with attempts:
- After ABANDON, only the sealed step keeps earlier attempts out. A live worker of an earlier run can then begin a later step, and seal it over your good one. So make sure that the earlier run has stopped.
- Once a mistyped attempt is sealed, it can't be given up. The job then needs a higher attempt, or another name.
- An earlier step never replaces a later one, even from a new attempt. To start over, drop the name or use another.

If ABANDON and the last piece arrive together, either the PUT gets `OK` and ABANDON gets `sealed`, or ABANDON gets `OK` and the PUT gets `unknown`. A second ABANDON gets `unknown`, so expect that if several workers send it, or if you repeat it after a lost reply.

### Errors and limits
| Reason | Meaning |
|-|-|
| `denied`, `bad` | A wrong token, or a line that isn't a valid request. The connection is closed. |
| `mismatch` | That checkpoint was begun with other matrices, labels or layouts. |
| `stale` | That step is no later than the sealed one, or it has been given up, or a later attempt or step has been begun. |
| `busy` | An earlier step of this attempt isn't sealed yet. Wait, or give it up with ABANDON or a higher attempt. |
| `unknown` | There's no such checkpoint. It may have been replaced, given up or dropped. Or the step has no such label, or is a set and the request needs a label. |
| `unsealed` | It can't be read yet, as it or another matrix of its set is incomplete. |
| `sealed` | The step is complete, so it can't be given up. |
| `outside` | The layout has no such worker or piece. |
| `checksum`, `size` | The piece doesn't match its checksum, or isn't the size that the layout gives it. |
| `conflict` | The piece has been saved with other bytes, which are kept. |
| `damaged` | A file no longer holds what was saved. |
| `full` | The quota, the disk or the server's memory is full. If there's no room for the connection or for its piece, it's closed too, so connect again later. |
| `down` | The disk failed. The request may or may not have taken effect. |

A matrix may have 16,777,216 rows and columns, a grid 65,536, and an element 1 to 32 bytes. A name is up to 128 letters, digits, `-`, `_` and `.`, and a label is up to 32 of them.

## The data folder
It holds the *store*, which is the files `state.*`, and the folder `pieces`. Neither is of any use without the other.

Only a stopped server's folder can be copied as a backup. A copy of a running one may be `damaged`, or refuse to start.

`pieces` can't be a symbolic link, or every PUT and GET says `down`. To use a larger disk, move the whole data folder, which may be given by a link.

### How much disk to allow
Allow for the most that all owners' checkpoints ever come to at once, counting each unfinished one in full. That's two steps of each job, and never more than the sum of the quotas. Then add:
- 10 KB for each of their pieces and each of their matrices, which covers the files' overhead and the records.
- One piece for each worker that's saving.
- 64 MiB for the store's other needs and the reserve.
- Any files that can't be removed. They're logged and tried again, and no save waits for them.

That's enough however long the jobs go on. While discarded steps are being removed, a step that was begun after them only takes space as fast as it's freed, so its PUTs may be slower. With a quota of 4 GiB, 256 workers saved 16 steps of 2 GiB with no pause, and the pieces took 4.01 GiB at most.

### A full disk
ABANDON, DROP, and a BEGIN or a BEGINSET whose higher attempt displaces an unfinished step all work on a full disk, even after a crash. The space is free a few seconds later, and a PUT may get `full` until then.

For that, the server keeps a file named `reserve`, which is 4 MiB larger than the store, rounded up to a MiB. That's 5 MiB at first, and about 7 MiB with 40,000 pieces. A PUT gets `full` unless the reserve is whole. It can't help if the disk was full before this version first ran, if another program takes the space while the server starts, or if the file system doesn't really set space aside, as ZFS doesn't. Then free some by hand, and restart the server.

### Moving it
A running server keeps to the folder that it started on, even if that's renamed or another is put in its place. It can still be read from, but within a moment requests that write get `down`, and the log says why. Put the folder back, or restart the server.

Two things aren't covered, and either can lose a checkpoint:
- Moving the folder or its contents while the server is starting, before it prints `listening`. The server exits if it notices.
- Copying files into a running server's folder, as `cp` or `rsync` would. It takes those pieces for its own, and removes any that it has replaced or dropped.

### If the store is lost
The server refuses to start, with exit code 4, if there are pieces and no store, or pieces of a checkpoint that the store has never known. It touches no piece, and names their folders. To go on, do one of these:
- Replace all of the `state.*` files with the right ones, or the whole data folder with a backup.
- Give those checkpoints up, by moving the folders that it names out of `pieces` for good. They can't be read without their records. If GET then says `damaged` of an older step, DROP that name.

Some losses can't be noticed:
- If the store has lost only records from after the last step was begun, it starts. Confirmed pieces are then missing, an ABANDON or a DROP is undone, and a sealed step is unfinished again. LATEST may name the step before it, which is `damaged` if it has been removed. Pieces that have no record are removed once their step is discarded.
- The same goes if the later checkpoints have no pieces on disk. So a folder that has lost everything starts empty, unless you set `DATA_THERE=1`.
- Another server's store passes if it has begun as many checkpoints as this one, and the server then removes the pieces that it has no use for.
- A missing piece is only found by a GET, or by sending it again.

## Upgrading
Checkpoints that were saved before there were sets, sealed or unfinished, are kept as single matrices. The older version won't open a data folder once this one has saved a checkpoint in it, so copy it first if you may want to go back.

Checkpoints that were saved before there was ABANDON are kept too, and the unfinished ones can be given up. That version won't open a data folder once a step has been given up in it.

Checkpoints that were saved before there was a reserve are kept as they are. Leave room for the reserve before you upgrade.

## What's proved
The server keeps each piece's bytes in a file, and a *record* in its store that the piece has been saved. What's said here of a checkpoint holds for each matrix of a set.

These gaps apply throughout:
- The proofs assume that the store and the file system work as they say, and that nothing else changes what's in the data folder.
- The stored records are proved to be consistent when they're new and after each change. That isn't checked when a store is opened or upgraded.
- The proofs cover the code that decides each request. That its answer or refusal reaches the worker as the right `OK` or `ERR` is only tested.
- Turning a checkpoint and a piece into the right folder and file name is only tested.

**Layouts**
- Under any layout, each row and each column has exactly one place among the workers' pieces, and it's where the block-cyclic definition puts it. Each piece has exactly one worker and number.
- Of each mirrored pair of elements exactly one is stored, and a worker is expected to send exactly the stored elements of each piece.
- The size and the number of pieces that SHARE reports are only tested.

**Bit for bit**
- If the columns that GET reads hold what was sent, then every element of the piece that it builds has the bits that were sent for it, or for its mirror. That holds for any two layouts.
- GET builds that piece from the sealed checkpoint that was named, under the layout that was asked for, and opens only the files that were recorded for that checkpoint.
- If a piece's file was written correctly and hasn't changed, a column that's read from it is the one that was saved. Writing it correctly is only tested.
- These are separate proofs. That they join up, from a PUT's bytes on the wire to a GET's, is only tested.

**Saving and sealing**
- A piece is recorded only after its file has been saved with the request's bytes, and only toward the name, label, attempt, step, worker and number that the request gave.
- A PUT that has any bytes succeeds only once the piece is recorded, and only after that request has saved its bytes or compared them with the file. The comparison itself is only tested.
- A sealed checkpoint has a record of every piece that workers have to send, and an unfinished step lacks at least one. Each piece is counted once, and no two checkpoints share a piece. The files aren't read again before sealing, so GET may still find one `damaged`.
- MISSING works out exactly the pieces that have no record, up to its limit. What STATUS and LATEST say is only tested.
- A BEGIN or a BEGINSET that succeeds has begun the matrices that it named. A new step or attempt starts with no elements counted, and discards an unfinished one only if its attempt is later.

**Sets**
- A step is sealed when the last piece of all of its matrices is in, and not before. GET refuses each matrix until then. That SHARE does too is only tested.
- Each matrix of a step is found by its own label, and has the step's attempt and number. Two requests reach the same pieces only if they have the same owner, name, label, attempt and step.
- A new piece changes no other matrix's pieces or count.

**Giving up a step**
- ABANDON discards a step only if it's the unfinished one with the owner, name, attempt and step that the request gave. That name's sealed step, every other name and all of their pieces stay as they were. It succeeds only after the store has saved it.
- Naming the sealed step is refused as `sealed`, and any other that isn't there as `unknown`. Those refusals change nothing.
- Until its name is dropped, a step that was given up can't be begun again or sealed, and looking it up gives `unknown`. Giving it up keeps no other attempt or step from being begun.
- That it stops counting toward the quota, that its files are removed, and the replies when it races with a PUT are only tested.

**Keeping the sealed checkpoint**
- A sealed step, with all of its matrices, is taken away only when a later step is sealed in its place, or when its owner drops that name. Until then, the records of its pieces never change, and the same goes for a step that's being saved.
- The sweeper, which frees space in the background, removes a checkpoint's files only after the store has said that no name has it any more. That never waits for a write to the store, which a full disk might refuse.
- The only other file that's removed is a refused upload's, once the store has said that its piece was recorded with other bytes.
- That starting the server and keeping the reserve touch no piece is only tested.

**Owners**
- A request runs only after a token has been accepted, and as that token's owner. Checking the token is only tested.
- Neither another owner's request nor the sweeper changes the records of an owner's checkpoints.
- The answers to STATUS, MISSING, LATEST and SHARE depend only on the owner's own checkpoints.
- So does whether an ABANDON is refused, and whether a PUT or a GET is refused before it uses a file.
- So does whether a BEGIN or a BEGINSET is refused, apart from the quota. Of the quota, it's proved only that no other owner's checkpoint counts toward it.
- That leaves out how long a reply takes, a PUT or a GET that's overtaken by another request, and `full` or `down` from the disk and the memory, which all owners share.

**Parsing**
- No line can make the parser panic. What it makes of a line is only tested.

## What's checked as it runs
- Each piece's checksum is checked as it arrives, and each column's as it's read from disk.
- The store refuses any change that would alter a piece that's in use, put anything but a later step in a sealed checkpoint's place, or turn back the counter of ids. Those rules are proved too.

## What's only tested
- That valid requests are accepted, and that workers get back the same bits from end to end. That's compared with a plain model on generated layouts, and with the Python client on the built server.
- The replies to two owners' generated requests, for single matrices and sets, against a model of each owner alone.
- That a repeated piece with other bytes is refused, wherever they differ, and that one with the same bytes mends a damaged file.
- Races between workers, owners and the sweeper, and that confirmed pieces and the sealed step, with all of its matrices, survive a crash, a power loss or a bad disk at each write.
- That just one of ABANDON and the last piece takes effect, and that what ABANDON replied is still true after a crash or a power loss.
- That replaced and abandoned checkpoints and refused uploads do get removed, and that DROP, ABANDON and a higher attempt free a full disk, even after a crash.
- That a server whose folder is moved or replaced changes no other folder.
- That the server refuses to start on pieces whose records are lost, and starts after any crash.
- That neither a large removal nor a file that can't be removed holds up another.
- That jobs which keep saving stay within the disk that's allowed above.
- That all the workers that are let in can save at once, and that the rest are told that the server is full.
- That a sealed and an unfinished checkpoint from before there were sets, or before ABANDON, can be read and finished.
- Tokens, the quota's arithmetic, that all of a set counts toward it, `--quota-gib`, and that the machine's other users can't read the files.

## Speed
On four cores shared with the clients, 64 workers saved a symmetric matrix of 50,000 rows of doubles (10 GB) in 12 s. Then 35 workers read it back whole (20 GB) in 41 s, and the server's memory stayed under 200 MB. Blocks of a single element on a large grid are much slower to read, since each piece is then gathered from many files.
