# Notes

## Rules that must always hold
Each of these holds for a single matrix, and for every matrix of a set.

1. Every element of my matrix goes to exactly one restarting worker, whatever the two layouts are.
2. What I get back is bit for bit what I saved, or else I get an error. In a symmetric matrix, the other half is the exact mirror of the half that I saved.
3. My checkpoint never mixes steps, attempts or matrices. All of its matrices come from one attempt at one step, a piece counts only toward the matrix that it names, and I never get one matrix's elements for another's.
4. My checkpoint is sealed when the last piece of all of its matrices is in, and not before. None of them can be read until then.
5. All of my sealed checkpoint stays available, even through a crash, until its replacement is sealed or I drop its name. Its pieces are deleted only if that happened in their own data folder. ABANDON discards only the unfinished step that I named.
6. A confirmed piece or ABANDON survives a crash, and sending a piece again does no harm.
7. If ABANDON and the step's last piece arrive together, just one of them takes effect, and their replies say which.
8. Nobody else can read or change my checkpoints.
9. When my workers have filled the disk, I can free it by a request, even after a crash.
10. A job that keeps saving uses a bounded amount of disk.

## Other rules
### Steps
- An unfinished step never expires. It counts in full toward the quota until it's sealed, displaced, given up or dropped.
- A higher attempt discards all of an unfinished set, including its complete matrices.
- ABANDON doesn't bring back a step that the abandoned one displaced. That may be begun again, and starts with no pieces.
- There's no limit on how many steps that were given up are remembered. They don't count toward the quota, though thousands slow the writes down.
- Dropping a name also forgets its attempts and steps, including those that were given up, so stop the job first. Dropping a name that isn't there succeeds.
- A set of one matrix is still a set, so its matrix is only found by its label. Labels that differ in case are different.

### Pieces
- The mirrored half of a symmetric matrix isn't conjugated.
- A repeated piece is compared with the saved file, byte for byte. Only a 64-bit CRC tells two pieces apart if the file is damaged, or if they arrive at once.
- If a confirmed piece's file is damaged or deleted before the last piece is in, MISSING doesn't list it. The step is still sealed, and the good one before it is removed.
- A worker that's still reading when the replacement is sealed is told that its checkpoint is gone.

### The quota and the disk
- Whatever the quota is, an owner may have at most 2,000 matrices and 4 million pieces, counting the pieces that a symmetric matrix leaves empty.
- The quota isn't a reservation of disk space, and doesn't count the files' overhead or the steps that are waiting to be removed. No save is refused for the sake of those steps.
- A discarded step's files start to be removed within a few seconds, even while a larger one's are being removed.
- Owners share the disk, so one owner's removal can slow another's new step. That's most noticeable behind very many tiny pieces, which free only 4 KiB each.
- A BEGIN that displaces nothing frees nothing, so it may get `full` on a full disk, whatever its attempt is.
- An empty folder in `pieces`, or one whose name isn't a number as the server would write it, doesn't keep the server from starting.

### Connections
- A request's line may have 1,024 bytes, and a BEGINSET's 8,192. Only numbers that are padded with zeros can make a valid request longer, and it's then `bad`.
- A connection is closed after 5 idle minutes, or if any request takes over 2 minutes to arrive. Nothing is lost, since a connection holds only its sign-in.
- A shutdown gives the requests that have arrived 10 s to finish. A PUT that's still waiting for a removal after that may get `down`, and has to be sent again.
