# Notes

## Open questions about the spec
None.

## Rules that must always hold
1. Every element of my matrix goes to exactly one restarting worker, whatever the two layouts are.
2. What I get back is bit for bit what I saved, or else I get an error. In a symmetric matrix, the other half is the exact mirror of the half that I saved.
3. My checkpoint never mixes steps, or two attempts at one step.
4. My checkpoint is sealed when its last piece is in, and not before.
5. My last sealed checkpoint stays available until its replacement is sealed, unless I drop it.
6. A piece that the server has confirmed survives a crash, and sending it again does no harm.
7. Nobody else can read or change my checkpoints.
8. All the matrices of my set come from one attempt and step. None can be read until all are complete, and I keep all of the previous step until then, even through a crash.
9. A piece counts only toward the matrix that it names, and I never get one matrix's elements for another's.
10. Every rule that holds for a single matrix holds for each matrix of a set.
11. ABANDON discards only the unfinished step that I named. My sealed step, my other names and other owners' checkpoints stay as they were.
12. If ABANDON and the step's last piece arrive together, just one of them takes effect, and their replies say which.
13. A confirmed ABANDON survives a crash.
14. The server deletes a sealed checkpoint's pieces only if it was replaced or dropped in that very data folder.
15. When my workers have filled the disk, I can free it by a request, even after a crash.
16. A job that keeps saving uses a bounded amount of disk.

## Other rules
The owner has settled these:
- A checkpoint is named by an attempt as well as a step, and each restart has to use a higher attempt. The server can't tell two runs apart if they use the same numbers.
- A worker that begins the next step before this one is sealed is told `busy`, and has to wait, or give this one up with ABANDON.
- Any worker may give up an unfinished step. It stops counting toward the quota at once, and no longer keeps out a later step or a lower attempt.
- An attempt and step that were given up stay `stale`. There's no limit on how many are remembered, and they don't count toward the quota, though thousands slow the writes down.
- An earlier step never replaces a later one, even from a new attempt. To start over, drop the checkpoint or use another name.
- A worker that's still reading when the replacement is sealed is told that its checkpoint is gone. It's never given the new step in its place.
- A step isn't read back before it's sealed. If a confirmed piece's file is damaged or deleted before the last piece is in, MISSING doesn't list it, the step is sealed, and the good one is removed. GET then says `damaged`.
- The quota counts elements, and not the files' overhead or the steps that are waiting to be removed. Saves may be slowed for those steps, but aren't refused.
- An owner may have at most 4 million pieces, whatever the quota is, counting those that a symmetric matrix leaves empty.
- The mirrored half of a symmetric matrix has the same bits, with no conjugation.

And these hold too:
- An unfinished checkpoint never expires. It counts in full toward the quota, with all of its matrices, until it's sealed, displaced, given up or dropped.
- An owner may have at most 2,000 checkpoints, and each matrix of a set counts as one.
- A higher attempt discards all of an unfinished set, including its complete matrices, and so does ABANDON.
- ABANDON doesn't bring back a step that the abandoned one displaced. That may be begun again, and starts with no pieces.
- After an ABANDON, only the sealed step keeps lower attempts out. So workers of an earlier run that are still alive can begin a step again, until the current run begins its next.
- Owners share the disk, so one owner's removal can slow another's new step. That's most noticeable behind very many tiny pieces, which free only 4 KiB each.
- A BEGIN that displaces nothing frees nothing, so it may get `full` on a full disk, whatever its attempt is.
- A set of one matrix is still a set, so its matrix is only found by its label. Labels that differ in case are different.
- A request's line may have 1,024 bytes, and a BEGINSET's 8,192. Only numbers that are padded with zeros can make a valid request longer, and it's then `bad`.
- The quota isn't a reservation of disk space. A replaced or abandoned checkpoint's files are removed in the background, starting within a few seconds, even while a larger one is being removed. Any that can't be removed are logged and tried again, and don't hold up the rest.
- Dropping a name also forgets its attempts and steps, including those that were given up, so stop the job first. Dropping a name that isn't there succeeds.
- A repeated piece is compared with the saved file, byte for byte, and mends it if it's damaged. Only a 64-bit CRC tells two pieces apart if the file is damaged, or if they arrive at once.
- A connection is closed after 5 idle minutes, or if a request takes over 2 minutes to arrive. Nothing is lost, since a connection holds only its sign-in.
- An empty folder in `pieces`, or one whose name isn't a number, doesn't keep the server from starting.
