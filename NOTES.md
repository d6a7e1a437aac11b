# Notes

## Open questions about the spec
Should a link that closes for having too many turbines have them all interrogated on their other links? The ticket says "each turbine that it listed", and those of its last write never were. But their values are in the log and may have replaced newer ones, so rule 14 is taken to cover them, and they're asked too.

## Rules that must always hold
1. An event is never acknowledged before it's logged, and it then stays in the log, even if the power fails.
2. The server never has more data frames waiting for a turbine's acknowledgment than the send window allows, even when sequence numbers wrap around.
3. The server never takes in more data frames than the receive window allows before it acknowledges them, even when sequence numbers wrap around.
4. A frame that's out of sequence closes its link, and is neither logged nor acknowledged.
5. A link closes when an acknowledgment, a test reply or the start's confirmation is overdue. A turbine whose answers reach this machine in time keeps its link.
6. One turbine's bad link never closes another's, while there's room on the disk.
7. An event that's logged is acknowledged within t2 of reaching this machine, or as soon after that as the server is free. A pause of the whole process or machine is outside this rule, and the store's upkeep is such a pause.
8. The values in a reply about the farm's state are exactly what the log says up to its `as_of`, and that includes every event acknowledged before the request, even after a crash.
9. A value is never shown as fresh once its link has closed or its turbine has restarted.
10. A turbine may report any number of points, without using up the memory or costing another its link.
11. Neither a reply about the farm's state nor a start gets noticeably slower as the log grows, except for the first start on a log from before that state was kept.
12. Once a turbine has reconnected, its dead link is gone within t1 and a second, in whatever order and however close together its entries came, unless the server is held up.
13. A reconnection never closes the new link, and never loses an event that was acknowledged.
14. When one of a turbine's links closes, other than at a shutdown, it's asked for its state on those that stay open.

## Other rules
- The turbines dial, and the server listens and is the controlling station. In IEC 60870-5-104 that station usually dials, so a controller has to be set up to connect out.
- An event that's sent again on a new link is logged again, since the protocol can't tell it from a new one. That can happen if a link breaks after an event is logged and before the turbine gets the acknowledgment.
- Nothing is removed from the log, and nothing limits a turbine's pace, so one that floods can fill the disk for all. Each link then closes at its next event, which isn't acknowledged.
- A reply counts once it has reached this machine, so one that's stuck behind more than the socket holds can be overdue. That takes a turbine whose own window is in the thousands, and no acknowledged event is lost.
- A link begins with STARTDT, and then an interrogation to the broadcast address. A turbine that ignores broadcasts can't be listed or asked until it has sent something.
- A link also closes after a malformed frame, a numbered frame before the start is confirmed, an acknowledgment that goes back or runs ahead, a STARTDT request or any STOPDT from the turbine, or a failure to write the log. A stray test reply or start confirmation is ignored.
- A link closes if the turbine stalls for t1 partway through a frame, or stops reading for t1.
- Before a link closes, even at a shutdown, the server acknowledges what it has logged, if the connection still works. A shutdown lets the write that's under way finish, and leaves any backlog unlogged and unacknowledged. A write that outlasts the shutdown's 8 s or so may be logged and not acknowledged.
- While a link waits for the disk, or for its turbine to read, it handles no frames or timers. So its acknowledgment, test, test reply, interrogation or closing can be late, but a backlog of events only delays an interrogation, an old link's test or an overdue link's closing by one write. A reply that has reached this machine by the end of that wait counts as in time, even behind other frames, up to 8 MiB of them. If it hasn't, the link closes without logging or acknowledging those frames.
- Only a test reply answers a test. Any whole frame restarts t3, from when it's read. The test of a quiet link waits until the socket's input has been read, so it's never sooner than t3 after the last frame arrived, and after a hold-up it can be later.
- A timer may be anything over 0s and up to 48h.
- An ASDU whose size doesn't match its header is logged and acknowledged, and shown without `events`. Closing the link would only make the turbine send it again.
- A kind or a cause that has no name here is shown as its number, and a float that isn't finite as "NaN", "Infinity" or "-Infinity".
- An event's `time` is the turbine's own, with no zone, in the years 2000 to 2099. One that doesn't exist is left out, and the event is flagged `time_invalid`.
- An interrogation waits while the send window is full, and a repeat of one that's waiting is sent once. It's dropped if its link closes first. Once it's acknowledged, there's no time limit on the answer.
- Any entry counts toward a reconnection, from any IP address, even one that closes its link as a turbine too many. Addresses 0 and 65,535 never count, and nor does an ASDU whose write failed.
- Each old link is tested at once, however long t3 is and however lately it was heard from, and even if the new link has closed. Without a reply in t1, it closes as `overdue`. One that ends sooner for another reason keeps that reason, so it's `hung_up` if the test is met with a reset.
- If one of a turbine's links closes just as its first entry on another is logged, that other link may be tested because of a newer one that had already closed.
- A link has one test at a time. If an old link already has one waiting, that keeps its deadline. Its reply may be from before the reconnection, so another test follows it, with a t1 of its own.
- A turbine that's on several links, as when its old link answers or hasn't closed yet, is listed and asked on each.
- A closing interrogates a turbine on each open link that has an entry from it in the log, even one that's too new to be listed. It doesn't wait for the closing link's last acknowledgment to be sent. A link whose only write for a turbine failed has nobody asked about that turbine.
- A link closes once it has spoken for more than 1,024 turbines.
- A link has closed once the server finds that it has to end. So a hang-up during a write, or behind a backlog, counts from when the server reaches it. The link's values are stale from then, though it's listed until its last acknowledgment has been sent or given up on.
- A turbine's `closed` is about the last link to close that carried one of its ASDUs, even one that couldn't be logged or that was a turbine too many. A link that ends for a reason with no name of its own, such as a shutdown, is `hung_up`.
- An event that has just been logged is stale until `GET /turbines` lists its turbine on that link, which is before it's acknowledged. A closing or a restart makes values stale even if it comes after the reply's `as_of`.
- The limit of 20 named points counts a repeat once, and `points=` names none. An `after` has to be a point from 0 to 16,777,215, or an address from 0 to 65,535, and needn't be one that exists.
- The first start on a log from before the farm's state was kept reads all of it before it listens, and needs room on the disk. If it's stopped, the next start carries on from there, and reports its progress in the same way.
