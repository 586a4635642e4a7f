# Notes

## Open questions about the spec
- **What if a step is computed twice?** A job that restarts may reach the same step with slightly different bits. So a checkpoint is named by an *attempt* number as well as a step, and each restart has to use a higher attempt. The server can't tell two runs apart if they use the same numbers.
- **What if a fast worker begins the next step before a slow one has finished this one?** It's told to wait. Throwing the unfinished step away could mean that no step is ever sealed.
- **May an earlier step replace a later one?** No, even from a new attempt, since a job that started over by mistake would destroy its own progress. To start over, drop the checkpoint or use another name.
- **What about a worker that's still reading when the replacement is sealed?** It's told that its checkpoint is gone. It's never given the new step in its place.
- **Should a step be read back before it replaces the last one?** It isn't. If a confirmed piece's file is damaged or deleted before the last piece is in, MISSING doesn't list it, the step is sealed, and the good one is removed. GET then says `damaged`. Reading it all back would delay each seal, and keeping two sealed steps would take half as much disk again.
- **Should the quota be a hard limit on disk use?** It counts elements, and not the files' overhead or the steps that are waiting to be removed. So 4 million tiny pieces can take 16 GB under any quota, and a job that seals several steps a second can have a dozen on disk. A hard limit would sometimes have to refuse a BEGIN, or make it wait for the sweeper.
- **Are 4 million pieces enough?** That's two steps of about 720,000 rows and columns, whatever `--quota-gib` is. The limit could grow with the quota, at a cost in memory and in time to start.
- **Should an unfinished step be given up without DROP?** Only a higher attempt does that. So after a BEGIN with a far too high attempt, the job has to go on from that number, or use another name.
- **Does a checkpoint hold several matrices?** No. Each matrix has its own name, and is sealed by itself.
- **Does "symmetric" cover Hermitian matrices?** No. The mirrored half has the same bits, with no conjugation.

## Rules that must always hold
1. Every element of my matrix goes to exactly one restarting worker, whatever the two layouts are.
2. What I get back is bit for bit what I saved, or else I get an error. In a symmetric matrix, the other half is the exact mirror of the half that I saved.
3. My checkpoint never mixes steps, or two attempts at one step.
4. My checkpoint is sealed when its last piece is in, and not before.
5. My last sealed checkpoint stays available until its replacement is sealed, unless I drop it.
6. A piece that the server has confirmed survives a crash, and sending it again does no harm.
7. Nobody else can read or change my checkpoints.

## Other rules
- An unfinished checkpoint never expires. It counts in full toward the quota until it's sealed, displaced or dropped.
- An owner may also have at most 2,000 checkpoints and 4 million pieces, counting those that a symmetric matrix leaves empty.
- The quota isn't a reservation of disk space. A replaced checkpoint's files are removed in the background, starting within a few seconds. Any that can't be removed are logged and tried again, and don't hold up the rest.
- Dropping a name also forgets its attempts and steps, so stop the job first. Dropping a name that isn't there succeeds.
- A repeated piece is compared with the saved file, byte for byte, and mends it if it's damaged. Only a 64-bit CRC tells two pieces apart if the file is damaged, or if they arrive at once.
- A connection is closed after 5 idle minutes, or if a request takes over 2 minutes to arrive. Nothing is lost, since a connection holds only its sign-in.
- If the store's files are missing, the server starts with no checkpoints, unless `DATA_THERE=1` is set. The `pieces` folder is of no use without them, and can't be a symbolic link.
