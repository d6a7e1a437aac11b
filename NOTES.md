# Notes

## Rules that must always hold
1. An event is never acknowledged before it's logged, and it then stays in the log, even if the power fails or its turbine reconnects.
2. The server always keeps to both windows, even when sequence numbers wrap around. It never has more data frames waiting for a turbine's acknowledgment than the send window allows, and never takes in more than the receive window allows before it acknowledges them.
3. A frame that's out of sequence closes its link, and is neither logged nor acknowledged.
4. A link closes when an acknowledgment, a test reply or the start's confirmation is overdue. A turbine whose answers reach this machine in time keeps its link.
5. One turbine's bad link never closes another's, while there's room on the disk.
6. An event that's logged is acknowledged within t2 of reaching this machine, or as soon after that as the server is free. A pause of the whole process or machine is outside this rule, and the store's upkeep is such a pause.
7. The values in a reply about the farm's state are exactly what the log says up to its `as_of`, and that includes every event acknowledged before the request, even after a crash.
8. A value is never shown as fresh once its link has closed or its turbine has restarted.
9. A turbine may report any number of points, without using up the memory or costing another its link.
10. Neither a reply about the farm's state nor a start gets noticeably slower as the log grows, except for the first start on a log from before that state was kept.
11. Once a turbine has reconnected, its dead link is gone within t1 and a second, in whatever order and however close together its entries came, unless the server is held up. A reconnection never closes the new link.
12. When one of a turbine's links closes, other than at a shutdown, it's asked for its state on those that stay open.

## Other rules

### Opening and closing a link
- The server is the controlling station. In IEC 60870-5-104 that station usually dials, so a controller has to be set up to connect out.
- A link begins with STARTDT, and then an interrogation to the broadcast address. A turbine that ignores broadcasts can't be listed or asked until it has sent something.
- Besides rules 3 and 4, a link closes after a malformed frame, a numbered frame before the start is confirmed, an acknowledgment that goes back or runs ahead, a STARTDT request or any STOPDT from the turbine, or a failure to write the log. It also closes once it has spoken for more than 1,024 turbines, or if its turbine stalls partway through a frame or stops reading for t1. A stray test reply or start confirmation is ignored.
- A link has closed once the server finds that it has to end, so a hang-up during a write, or behind a backlog, counts from when the server reaches it. Its values are stale from then. The server still acknowledges what it has logged, if the connection works, and the link is listed until that has been sent or given up on.
- A shutdown lets the write that's under way finish and acknowledges what's logged, but leaves any backlog unlogged and unacknowledged. A write that outlasts the shutdown's 8 s or so may be logged and not acknowledged.
- A turbine's `closed` is about the last link to close that carried one of its ASDUs, even one that couldn't be logged or that was a turbine too many. The reason is whatever ended that link first, so an old link whose test is met with a reset is `hung_up`. So is a link that ends for a reason with no name of its own, such as a shutdown.

### Timers and hold-ups
- A timer may be anything over 0s and up to 48h.
- Only a test reply answers a test, but any whole frame restarts t3, from when it's read.
- During a hold-up, a link handles no frames or timers. So its acknowledgment, test, test reply, interrogation or closing can be late, though a quiet link's test is never sooner than t3 after its last frame arrived. A backlog of events only delays an interrogation, an old link's test or an overdue link's closing by one write.
- A reply is in time if it has reached this machine by the end of the hold-up, even behind up to 8 MiB of other frames. If it hasn't, the link closes without logging or acknowledging those frames. So a reply that's stuck behind more than the socket holds can be overdue, which takes a turbine whose own window is in the thousands.

### The log
- An event that's sent again on a new link is logged again, since the protocol can't tell it from a new one. That can happen if a link breaks after an event is logged and before the turbine gets the acknowledgment.
- Nothing is removed from the log, and nothing limits a turbine's pace, so one that floods can fill the disk for all. Each link then closes at its next event, which isn't acknowledged.
- An ASDU whose size doesn't match its header is logged and acknowledged, and shown without `events`. Closing the link would only make the turbine send it again.
- A kind or a cause that has no name here is shown as its number, and a float that isn't finite as "NaN", "Infinity" or "-Infinity".
- An event's `time` is the turbine's own, with no zone, in the years 2000 to 2099. One that doesn't exist is left out, and the event is flagged `time_invalid`.

### Interrogations and reconnecting
- An interrogation goes to each link that its turbine is on. It waits while the send window is full, and a repeat of one that's waiting is sent once. It's dropped if its link closes first. Once it's acknowledged, there's no time limit on the answer.
- Any entry in the log puts its turbine on its link, for a reconnection and for a closing's interrogations. That holds from any IP address, and before the turbine is listed there. So when a link closes for too many turbines, those of its last write have still reconnected, and are asked too. Addresses 0 and 65,535 never count, and nor does an ASDU whose write failed.
- A closing's interrogations don't wait for that link's last acknowledgment to be sent.
- An old link is tested however lately it was heard from, and even if the new link has since closed. If it already has a test waiting, that keeps its deadline, and another with a t1 of its own follows the reply, which may be from before the reconnection. If one of a turbine's links closes just as its first entry on another is logged, that other link may be tested because of a newer one that had already closed.

### The farm's state
- An event that has just been logged is stale until `GET /turbines` lists its turbine on that link, which is before it's acknowledged. A closing or a restart makes values stale even if it comes after the reply's `as_of`.
- The limit of 20 named points counts a repeat once, and `points=` names none. An `after` has to be a point from 0 to 16,777,215, or an address from 0 to 65,535, and needn't be one that exists.
- The first start on a log from before the farm's state was kept needs room on the disk. If it's stopped, the next start carries on from there, and reports its progress in the same way.
