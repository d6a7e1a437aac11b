# Reviews

## 2027-01-07, at 12370fe
**No bug found.** All of this ran against the built server, with turbines written for the review.

- **Decoding and state:** 80,000 random ASDUs, some short or of unknown types, against a separate decoder and model, before and after a kill. Also odd query values, bad tokens, the largest pages eight at a time, and README.md's example.
- **Closing:** hang-ups, resets and half-closes, in a backlog and partway through a frame, and shutdowns. One link with half a frame makes a shutdown take its full 8 s, but every link still gets its acknowledgment.
- **Reconnecting:** old links that were silent, stuck in a frame, trickling bytes, flooding events or sending tests. Each was gone within 2.1 s, with t1 at 2 s.
- **Load:** 10,000 links at once, some 20 million random writes to one turbine's points in 128 MB, up to 600 flooding links that never reply, and more connections than there are file descriptors. No healthy link closed. A start on 1.5 million entries took 0.1 s.
- **The disk:** a sync of 6, 20 or 70 s, a write that fails and later works, the folder removed or replaced in use, a second server on it, and kills during the first start on an older log. Nothing was acknowledged without being logged. With each file cut short or missing, the server started with every entry or refused to start, apart from case 5 below.
- **A reply behind 4.7 MB of events** was found in time. The limit that NOTES.md gives for this didn't show on loopback.

### For the owner to decide
These follow the written rules, but could hurt a user.

1. **A late event on an old link replaces a newer value, and can look fresh after a restart.** Turbine 8 is on link A. On a new link B, it sends `initialized` and then 0 at point 1. An earlier reading of 1500 then arrives on A, as one that the network had held up would. The state shows 1500, fresh until A closes t1 later, and stale after that. The 0 doesn't come back until the turbine sends it again. A point has its last event in the log, so this is as specified, but a stopped turbine can be shown as running.
2. **An old link that answers its test is never dropped,** though the ticket has every old link go. Turbine 7 sent point 1 on A and then point 2 on B, and both answered tests. It stayed listed twice, with point 1 fresh. So if a turbine moves off a gateway that stays up, its old values go on looking fresh. This is the open question in NOTES.md.
3. **Anyone who can reach the turbines' port can set any turbine's values.** A second link sent 0 as turbine 7, and the state showed it as fresh in place of 1500. Only the log's `peer` says where it came from.
4. **An event that's sent again on a new link is logged twice,** so one shutdown can look like two. The owner has already settled this.
5. **A journal that's cut short after a kill loses acknowledged events.** With state.1 cut to half of its contents, the server started with 760 of 1,600 entries. Standard error only said that 630 bytes were removed. It takes damage from outside, such as a bad copy, and the store can't tell it from a torn write. After a clean shutdown, it refused to start on a cut journal.

## 2027-01-07, a second review, at 43f2672
**One bug found.** All of this ran against the built server.

### Bug: a dead link sometimes isn't dropped when its turbine reconnects quickly
- **Input:** the ticket's case 7, on a new server with the default options and an ordinary disk. On link A, turbine 7 sends the float 1500 at point 1, and A goes dead. At once, without waiting for that to be logged or acknowledged, it opens link B and sends 0 at point 2. B answers tests. Repeat this on new servers until A isn't sent a test within a second.
- **Right answer:** A is gone within 16 s of B's entry, by case 7 and rule 12. A opened first, and its entry is first in the log.
- **What it did:** in 2 runs of 100, A wasn't tested. In a run that I followed to the end, the log had A's entry as 1 and B's as 2. After 17 s, `GET /turbines` listed 7 twice, and the dead link's 1500 had `is_stale: false`. A closed after 35.0 s, just as before the ticket.
- **It's likelier on a slow disk, where the two entries can be a second apart.** I had 200 turbines each do the same once, over 20 s and beside 50 busy links, with `--t1 2s --t2 1s --t3 60s`. The table counts the dead links that were still open at least 4 s after the last reconnection, with every entry logged. No new link closed. Syncs were slowed by `strace -f -e inject=fsync,fdatasync:delay_exit=MICROSECONDS`.

| A sync takes | B opens after A's float | Dead links left, of 200 |
|-|-|-|
| 10 ms | at once | 4 |
| 1 s | 0.3 s later | 18 |
| 3 s | 1 s later | 12 |

The ticket's definition says "still listed", and the turbine may not be listed on A yet when B's entry is logged. I count it as a bug anyway, since case 7 has no such exception, and this is the harm that the ticket describes. A hold-up doesn't explain it, since the link isn't tested afterward either.

### What else I tried
- **Pauses:** some 50 stops of the whole process, each longer than t1, under 50 working links, and one partway through a frame. No link closed.
- **Floods beside healthy links:** acknowledgments, tests, empty ASDUs, points, and restarts in a healthy turbine's name. Also 400 links that never reply, with 128 MB and a slow disk, and a standard error that nobody reads. No healthy link closed.
- **Five minutes at full speed:** 200 turbines wrote 900,000 entries over the same 240 points each. Memory stayed near 110 MB, replies took at most 0.2 s throughout, and a start after a kill took 0.2 s.
- **Shutdowns under 300 busy links,** by SIGTERM and SIGINT, with syncs of up to 1.5 s. Each link was acknowledged exactly what was logged.
- **Operators:** the largest pages of six kinds of event, 16 readers at once, and 60 that never read. Some got 503 or 507 when memory was short, and no link closed. Also IPv6, repeated requests, and a data folder behind a symbolic link.
- **A flipped bit in the store's files.** The server refused to start, replied 500 or had every entry. But see case 6.

### For the owner to decide
These follow on from the five above.

6. **One damaged byte in a table file later stops all logging, and a restart doesn't mend it.** With a bit flipped in one `store/*.table` file, the server started and worked, apart from a 500 for one page of the log. About 400,000 entries later, each link closed as `log_failed` at its next write. After a restart, that happened again within 200 entries. Standard error names the file. It takes damage from outside, and the store documents it, but README.md doesn't say how to back up or restore the log.
7. **The first start on an older log can take minutes, with no sign of progress.** README.md gives 3 s for 400,000 entries. With 48 floats in each of 600,000 entries, it took 280 s, with 128 MB on a busy machine. No turbine can connect meanwhile. The store also warned that these changes were "being made outside saved_state_disk.run_engine, where they're slower".
