# Reviews

## 2027-01-07, at 12370fe
**No bug found.** All of this ran against the built server, with turbines written for the review.

- **Decoding and state:** 80,000 random ASDUs, some short or of unknown types, against a separate decoder and model, before and after a kill. Also odd query values, bad tokens, the largest pages eight at a time, and README.md's example.
- **Closing:** hang-ups, resets and half-closes, in a backlog and partway through a frame, and shutdowns. One link with half a frame makes a shutdown take its full 8 s, but every link still gets its acknowledgment.
- **Reconnecting:** old links that were silent, stuck in a frame, trickling bytes, flooding events or sending tests. Each was gone within 2.1 s, with t1 at 2 s.
- **Load:** 10,000 links at once, some 20 million random writes to one turbine's points in 128 MB, up to 600 flooding links that never reply, and more connections than there are file descriptors. No healthy link closed. A start on 1.5 million entries took 0.1 s.
- **The disk:** a sync of 6, 20 or 70 s, a write that fails and later works, the folder removed or replaced in use, a second server on it, and kills during the first start on an older log. Nothing was acknowledged without being logged. With each file cut short or missing, the server started with every entry or refused to start, apart from case 5 below.
- **A reply behind 4.7 MB of events** was found in time. The limit that NOTES.md gives for this didn't show on loopback.

### For the owner to decide
These follow the written rules, but could hurt a user.

1. **A late event on an old link replaces a newer value, and can look fresh after a restart.** Turbine 8 is on link A. On a new link B, it sends `initialized` and then 0 at point 1. An earlier reading of 1500 then arrives on A, as one that the network had held up would. The state shows 1500, fresh until A closes t1 later, and stale after that. The 0 doesn't come back until the turbine sends it again. A point has its last event in the log, so this is as specified, but a stopped turbine can be shown as running.
2. **An old link that answers its test is never dropped,** though the ticket has every old link go. Turbine 7 sent point 1 on A and then point 2 on B, and both answered tests. It stayed listed twice, with point 1 fresh. So if a turbine moves off a gateway that stays up, its old values go on looking fresh. This is the open question in NOTES.md.
3. **Anyone who can reach the turbines' port can set any turbine's values.** A second link sent 0 as turbine 7, and the state showed it as fresh in place of 1500. Only the log's `peer` says where it came from.
4. **An event that's sent again on a new link is logged twice,** so one shutdown can look like two. The owner has already settled this.
5. **A journal that's cut short after a kill loses acknowledged events.** With state.1 cut to half of its contents, the server started with 760 of 1,600 entries. Standard error only said that 630 bytes were removed. It takes damage from outside, such as a bad copy, and the store can't tell it from a torn write. After a clean shutdown, it refused to start on a cut journal.
