# Turbine event substation link

This server runs at a wind farm's substation. Turbine controllers connect to it and report events, such as a shutdown or a power reading, in the power grid protocol IEC 60870-5-104. It logs each event on disk before it acknowledges it, and operators read the log and each turbine's current state over HTTP. A turbine's connection is called a link. A link closes if a reply is overdue or a frame is out of sequence, and the others carry on.

## Running it
This example starts the server, plays one turbine, and reads its event back. Paste it into bash in the project's folder, either a block at a time or all at once. The lines that begin with `#` show what comes back on a new log, though your times will differ.

Build the server, start it with a token for the operator ann, and wait until it answers.

    stet build
    export TOKEN=$(od -An -N16 -tx1 /dev/urandom | tr -d ' ')
    OPERATOR_TOKENS=ann:$TOKEN tmp/main --listen 127.0.0.1:2404 --http 127.0.0.1:8080 &
    SERVER=$!
    api() { curl -s -w '\n' -H "Authorization: Bearer $TOKEN" "127.0.0.1:8080$1" "${@:2}"; }
    api /turbines --retry 30 --retry-delay 1 --retry-connrefused
    # turbines: 127.0.0.1:2404
    # operators: 127.0.0.1:8080
    # {"turbines":[]}

Now connect as turbine 7. The server asks to start data transfer, and the turbine confirms. The server then asks for its state, and the turbine reports 1500.5 at point 100. The last line waits 10 seconds for the acknowledgment, since the server holds it back in case more events follow.

    receive() { head -c "$1" <&3 | od -An -tx1; }
    exec 3<> /dev/tcp/127.0.0.1/2404
    receive 6
    # 68 04 07 00 00 00
    printf '\x68\x04\x0b\0\0\0' >&3
    receive 16
    # 68 0e 00 00 00 00 64 01 06 00 ff ff 00 00 00 14
    printf '\x68\x12\0\0\x02\0\x0d\x01\x03\0\x07\0\x64\0\0\0\x90\xbb\x44\0' >&3
    receive 6
    # 68 04 01 00 02 00

As the operator, list the turbines, read the event and the turbine's state, and ask it to report again. The turbine receives that request, and hangs up. Do this within 25 seconds, or the server will have closed its link for not answering a test.

    api /turbines
    # {"turbines":[{"turbine":7,"peer":"127.0.0.1"}]}
    api '/events?turbine=7'
    # {"entries":[{"id":1,"logged_at":"2027-01-06T09:30:15.250Z","peer":"127.0.0.1","turbine":7,"kind":"float","cause":"spontaneous","is_negative":false,"is_test":false,"events":[{"point":100,"value":1500.5,"flags":[]}],"asdu":"0d01030007006400000090bb4400"}],"next":1}
    api /turbines/7/state
    # {"as_of":1,"turbine":7,"is_connected":true,"last_logged_at":"2027-01-06T09:30:15.250Z","points":[{"point":100,"kind":"float","value":1500.5,"flags":[],"entry":1,"logged_at":"2027-01-06T09:30:15.250Z","is_stale":false}]}
    api /turbines/7/interrogation -X POST
    # {"after":1}
    receive 16
    # 68 0e 02 00 02 00 64 01 06 00 07 00 00 00 00 14
    exec 3>&-

The server keeps running until you stop it with `kill $SERVER`.

## Options
OPERATOR_TOKENS is a comma-separated list of `name:token` pairs. The log is kept in the folder that `--data` names, or in ./data. The server writes its own messages to standard error, including why each link closed.

| Option | Default | What it sets |
|-|-|-|
| `-k`, `--send-window` | 12 | The most data frames to send without an acknowledgment, from 1 to 32,767 |
| `-w`, `--receive-window` | 8 | The most data frames to receive before acknowledging them, from 1 to 32,767. Keep it below the turbines' own k |
| `--t1` | 15s | How long a turbine has to acknowledge a frame, answer a test or confirm the start |
| `--t2` | 10s | How long an acknowledgment waits for the window to fill, from when its event reached this machine. It has to be shorter than t1 |
| `--t3` | 20s | How long a link may be quiet before it's tested |

t2 counts the time that the server is held up, which means waiting for the disk or for that turbine to read. If t2 runs out meanwhile, the event is acknowledged as soon as it's logged and the acknowledgment can be sent. The server can't tell just when an event arrived during a hold-up, so it may acknowledge that one early, by no more than the hold-up lasted. A pause of the whole process or machine is outside this rule, and can make an acknowledgment late. The store causes such a pause on a slow disk, since its upkeep makes a few syncs now and then that stop every link.

## For operators
A turbine's number is its common address, from 1 to 65,534. The server learns it from what a link carries, so there's no list to keep, and a gateway can speak for several turbines.

| Route | What it does |
|-|-|
| `GET /turbines` | Lists the connected turbines, each with its link's IP address |
| `POST /turbines/7/interrogation` | Asks turbine 7 for its current state. It replies 202 with `{"after":41}`, and the turbine's answer follows that entry in the log. It's 404 if the turbine isn't connected |
| `GET /events?turbine=7&after=41&limit=100` | Lists the log, oldest first, and up to 1,000 entries at a time. Each parameter is optional. To read on, pass the reply's `next` as `after` |
| `GET /turbines/7/state?after=99&limit=100` | Shows turbine 7's last value for each of its points, in rising order. It's 404 until the log has an entry from it |
| `GET /state?points=1,100&after=6&limit=100` | Shows every known turbine in the same way, in rising order, each with just the points that are named, up to 20 |

An entry is one data frame's contents, which the standard calls an ASDU. It's shown with its events decoded and its exact bytes in hex, as in the example above. A shutdown is usually a single or double point, and power a float or a scaled value. The turbine's own point list says which point means what.

### When a turbine reconnects
A turbine has reconnected when its first entry on a link is logged while another open link has an entry from it in the log. Whichever link opened earlier is the old one, even if its entry came second. The server tests each old link at once, however long t3 is. A dead one closes as `overdue` within t1 and a second, unless the server is held up, and its values become stale. One that answers in time stays open, since it may be a gateway's, and the turbine is then listed on both.

### When one of a turbine's links closes
A reading that the network held up can arrive on an old link after a newer one on the new link. The server can't tell which is newer, so the point has whichever is last in the log. To put that right, when a link closes for any reason but a shutdown, each of its turbines is interrogated on every open link that still has it. That request waits, merges with a repeat and is dropped just as an operator's is.

**So a late value can look fresh until its link closes, and it stays until the turbine answers.**

### The farm's state
One turbine's state looks as it does in the example above, and `/state` replies `{"as_of":41,"turbines":[…]}`. Each parameter is optional, and `limit` is from 1 to 1,000. A reply has `next` only if more remain, to pass as `after`.

- A reply is what the log says up to the entry `as_of`, so `/events?after=41` follows on from it. `last_logged_at` is that of the turbine's last entry of any sort.
- A point has its last event in the log, whatever that event's kind, cause, flags or own time. Entries that are tests, are negative or can't be decoded don't count, and `interrogation` and `initialized` entries set no point.
- A value is stale once the link that carried it has closed, so all are after the server restarts. It's also stale once its turbine has restarted, which an `initialized` entry says. The server then interrogates that turbine.
- A turbine that isn't connected has `"closed":{"at":…,"reason":…}`, unless none of its links has closed since the server started. The reason is `overdue` (a late reply, a stall partway through a frame, or not reading), `bad_frame`, `hung_up` (closed by the turbine, or broken), `too_many_turbines` or `log_failed`.

The points are kept on disk, and each event writes a row, at about 200,000 a second.

The first start on a log from before the points were kept reads it all, and no turbine can connect until it's done. **The time goes by the number of events, not of entries,** and is longer if they're spread over many points. 600,000 entries of 48 floats each are 29 million events. They took 11 s over 48 points, 90 s over 240,000, and 270 s over 16 million with 128 MB of memory. Standard error says that the log is being read, and then how many entries are done, about once a second unless the disk holds it up:

    older log: 13335 of 600000 entries are done

The earlier build won't open the log after that, so back it up first if you may go back.

## Recovering from a damaged log
The log is the whole of its folder, and the only way to mend it is from a backup, so make them regularly. These steps follow on from "Running it", in the same shell. If you give `--data` or other options, use them here too, and if something else runs the server, stop and start it by that.

### Backing up
Stop the server, and wait for it to exit, since a copy of a running server's folder may be broken. Turbines can't connect until it's started again.

    kill $SERVER; wait $SERVER

Copy the folder. The copy only gets its name once it's whole and on the disk.

    BACKUP=backups/$(date -u +%Y%m%dT%H%M%SZ)
    mkdir -p backups && cp -a data/. "$BACKUP.partial" && sync -f backups && mv -T "$BACKUP.partial" "$BACKUP"

Start the server again.

    OPERATOR_TOKENS=ann:$TOKEN tmp/main --listen 127.0.0.1:2404 --http 127.0.0.1:8080 &
    SERVER=$!

Then copy the backup to another machine. Keep several, since a copy has any damage that the folder already had. The server isn't told of these backups, so it still says at each start that it knows of none.

### Restoring
**A restore loses every entry that was logged after the backup, and new entries reuse their numbers.** Turbines don't send acknowledged events again. So first save what `/events` will still show, and afterward have anything that follows the log by `after` go back to the restored `as_of`.

Stop the server, if it's running.

    kill $SERVER; wait $SERVER

Choose a backup from before the damage. This picks the newest.

    BACKUP=$(ls -d backups/*Z | tail -n 1)

Put a copy of it in the folder's place. The damaged folder is kept as data.~1~, or the next such name.

    rm -rf data.new && cp -a "${BACKUP:?}/." data.new && sync -f data.new && mv -T --backup=numbered data.new data

If that printed no error, start the server. Every value is stale until its turbine reports it again.

    OPERATOR_TOKENS=ann:$TOKEN tmp/main --listen 127.0.0.1:2404 --http 127.0.0.1:8080 &
    SERVER=$!

### How damage shows
Recent entries are in the journal, which is state.0 and state.1, and older ones are in the table files, store/*.table.

| Damage | What the server does | Standard error says |
|-|-|-|
| A changed byte among a table file's rows | It starts and seems well, but replies 500 `damaged` to a request that reads those rows. Later, maybe by hundreds of thousands of entries, it can't log any more. Each link then closes as `log_failed` at its next event, even after a restart | `….table is damaged`, but only once those rows are read or merged |
| A table file that's missing, cut short or changed at its end | It won't start | `the store's folder is damaged or incomplete` |
| A journal that's missing or has a changed byte | It won't start | `the journal is damaged` |
| A journal that's cut short after a shutdown | It won't start | `the journal … is cut short`, or that it's damaged |
| A journal that's cut short, or changed in its last write, after a kill, a crash or a power failure | **It may start without the later entries, though they were acknowledged,** and reuse their numbers | If it starts, at most that some bytes `weren't complete lines` |

**So a cut journal can go unnoticed.** It looks just like a write that the crash interrupted, which loses nothing that was acknowledged. The only sure sign is an `as_of` that's lower than one you've seen before.

If standard error names a table file and a backup has a good one of the same name, try that before a restore, since it loses no entries. Stop the server, copy the file into data/store, and start it again.

## What's implemented
- The server handles data (I), acknowledgment (S) and control (U) frames, with STARTDT and with TESTFR in both directions.
- It decodes single and double points, step positions, bitstrings, normalized, scaled and float values, and counters, each with its quality flags and with or without a CP56Time2a time (types 1 to 15 odd, and 30 to 37).
- It also decodes end of initialization (70) and station interrogation (100).

**It leaves out** STOPDT, commands and set points, clock synchronization, counter and group interrogation, file transfer and redundancy groups. Other types of ASDU, such as protection events, are logged and acknowledged but not decoded. There's no TLS or IEC 62351, so anyone who can reach the turbines' port can pose as any turbine. Keep both ports on a trusted network.

## What's proved, and what's only tested
The proofs cover every window size and any number of frames, so they hold when sequence numbers wrap around. They trust Stet's own libraries, such as its store. They also rely on two things that are only tested: that the server reads bytes as the standard means them, and that it keeps up with real time, which a slow disk can prevent.

**An event is logged before it's acknowledged.** This is proved. So is that each write adds just its own entries, in order, and that no entry is ever changed or removed. A write that fails is proved to end its link, but the proof doesn't rule out a second try during the closing, which could log an event twice. That the log survives a crash, a power failure or a disk fault is only tested.

**The server keeps to both windows.** This is proved. So is that a numbered frame is accepted exactly when data transfer has started and its numbers are in sequence, and that a refused frame's events are neither logged nor acknowledged.

**A late or broken link closes, and the others carry on.** It's proved that a reply is overdue exactly when t1 has passed without it, whatever else the turbine sends. It's also proved that once the server finds an overdue reply or a bad frame, it takes no more frames from that link and sends only an acknowledgment. The rest is only tested: that the connection then closes on time, that it closes if the turbine stalls or stops reading, that no other link closes, and that a turbine which answers in time keeps its link. A reply that's queued behind more than the socket holds can be missed.

**Events are acknowledged within t2, and a quiet link is tested after t3.** It's proved that the server sends an acknowledgment or a test that has come due before it waits for more input, and sets that wait to end by the next deadline, to within a millisecond. That t2 counts from an event's arrival during a hold-up, and that a hold-up never makes a test early, is only tested.

**The farm's state is what the log says.** It's proved that the write which logs entries also updates the state, that an entry changes no other turbine, and that a test or a negative entry changes no point. When an entry's events are stored, each of their points is proved to get the last one. Which entries have events to store, and that a reply matches the log up to `as_of`, is only tested, against a plain model and through crashes and races.

**A value is stale once its link has closed or its turbine has restarted.** This is proved, given which links are open and when the turbine last restarted. Finding those out, the reason that's shown for a closing, and interrogating a restarted turbine are only tested.

**When a turbine reconnects, its dead link goes.** It's proved that the search for old links asks for a test on every earlier link that lists the turbine, and itself closes none. That every reconnection starts this search, however its entries race, and that the dead link is gone within t1 and a second while the new one stays, is only tested.

**When a link closes, its turbines are asked again on their other links.** It's proved that the server picks exactly the turbines that each other link shares with it. That every closing does this, that the request is sent, and that it reaches a link whose turbine isn't listed yet, is only tested.

Everything else is at most tested, including the options, the operators' routes, shutting down, memory use with millions of points, and the first start on an older log. Scripts run this page's example and its steps for a backup and a restore. Three things were only tried by hand: that replies and starts stay fast as the log grows, that a damaged table file later stops all logging, and that copying that one file mends it.

The tests' turbines were written from the same knowledge of the standard as the server, and it hasn't met a real controller.
