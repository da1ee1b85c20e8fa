# Reviews

## 2027-01-06, at dbaf18b
One small bug, in how a connection ends. I found none in the pack's own rules.

### Bug: a piped run that's killed keeps the pack, and goes on drawing current
**Input.** Start the server with `--cells 255 --speed 0`. Send connect, advance 300, request −10,000 and advance 65,535 together, and close the sending side, as a piped run does. After 0.2 s, close the socket with the replies unread, which resets the connection:

```python
import socket, time

run = socket.create_connection(("127.0.0.1", 9000))
run.sendall(bytes.fromhex("000103 000310012c 000505ffffd8f0 000310ffff"))
run.shutdown(socket.SHUT_WR)
time.sleep(0.2)
run.close()
```

**The right answer.** The switches open within 500 ticks of the reset. NOTES.md says that "a TCP reset abandons its caller's advance within 500 ticks, unless over 64 KB of requests are queued behind it", and nothing is queued here. Its line on a controller who closes its sending side is there so that the replies can be read, and this caller can no longer read any.

**What it did.** The reset arrived by tick 8,800, but the whole advance ran, and the switches opened at tick 65,835. That drew another 1.6 Ah for a caller who had gone, and a second caller's connect got refusal 3 meanwhile. It happened in six runs of six, with 255 cells and with 16. Without the `shutdown` line, the switches open at once.

### For the owner to decide
NOTES.md names each of these gaps. I tried them, and each could surprise a tester.
- **0x14 refuses capacities that the ticket allows.** In the default pack, cell 3 gets refusal 5 for 1,000, 8,000 or 11,517 mAh, and takes 11,518. With `--charge 100`, 6 of the 16 cells can't lose even 1 mAh. The code is the same as for a missing cell, so it doesn't tell a tester to discharge first. This is the open question in NOTES.md.
- **A controller's plain hang-up doesn't stop its advance.** One that left by tick 8,800 drew 10 A until tick 65,835. With more advances queued, it drew until tick 131,370, for 3.6 Ah in all. A reset behind 69 KB of requests also ran to tick 65,835.
- **An empty cell strands the pack until a restart.** With `--charge 5` and the switches open, leak cell 3 dry and then mend it. A connect ends in fault 2, so no charger can reach it.
- **A larger capacity can trip a low pack.** With `--charge 5` and 5 A being drawn, setting cell 3 to 100,000 mAh leaves it at 2.974 V, under its floor. The discharge limit is 0, and fault 5 follows in 200 ticks unless the firmware backs off.
- **A first request that looks like STUN gets no reply.** That's so for all three that NOTES.md lists, though a tester is unlikely to send one.

### What I tried, and found right
All of it was on the built server.
- 62,000 random requests from two callers, over 155 packs of 1 to 255 cells, with hang-ups and values at each edge. Every reply matched a Python model byte for byte, and the runs reached every fault and kind of event. The model took its curve and rounding from the code.
- Whole charges and discharges with cells of 1,000, 12,000 and 100,000 mAh, and wear that drops the pack under its capacitor during a precharge.
- 50 callers at once connecting, wearing cells and hanging up, with 255 cells at `--speed 1000`. The books balanced, and none of the 2,606 events that they read changed.
- Up to 50,000 piped requests, and floods of advances. No reply was lost, and another caller waited 30 ms at most.
- Controllers who fall silent, stop within a frame or stop reading lost the pack after about 60 s. Slow ones kept it.
- Empty, oversized and foreign frames, a malformed one behind 3,000 good ones, bad options, and README.md's examples.

I didn't try a full server, or a shutdown during an advance.

## 2027-01-06, a second review, at 7cfa6cc
The code is the same as above, so I looked where that review didn't. I found three small bugs, all in how callers are served, and none in the pack's own rules.

### Bug: a silent controller keeps the pack for over 3 minutes, if it reads its replies slowly
**Input.** Start the server with `--cells 255`. Connect, advance 300 and request −10,000. Send 30 reads of the cells, a capacitor leak of 0 and a request for −10,001 together. Then send nothing more, and read one reply every 5 s. A second caller polls the status.

**The right answer.** The switches open about 60 s later. README.md says that they open when the controller's connection ends, "which includes 60 real seconds of silence". No request was still waiting, since the second caller saw −10,001 within 0.3 s.

**What it did.** The switches stayed closed for 195 s, with 10 A requested. With one reply read every 3 s, it was 141 s. A controller who read none lost the pack after about 60 s. If reading is meant to count as a sign of life, README.md should say so.

### Bug: a valid second request can close the connection, and cost the controller its pack
**Input.** Start the server with `--speed 0`. On a new connection, send connect (`00 01 03`) and read its reply. Then set a grace of 8,466 and a margin of 42,050 (`00 05 13 21 12 a4 42`).

**The right answer.** The reply is the status, still precharging, and the grace and margin are set. NOTES.md says that just two valid requests look like STUN, and only "as a connection's first". This is neither of them, and the caller had already been served.

**What it did.** It closed the connection with no reply, and opened the switches with an event of kind 4. The grace and margin stayed at 200 and 1,000. A margin of 42,051 works. These are missing from NOTES.md too, though a tester is unlikely to pick any of the numbers:
- The same happens if the second request is for 554,869,826 mA, or reads the record from 0x2112A44200000000.
- If any of the three is sent together with the connect, the connect isn't answered or carried out either.
- As a first request, reading the record from 142,046,675,456 or 142,046,675,711 gets no reply. The numbers just outside that range work.

### Bug: with a short string, a disconnect waits for more than 500 ticks of an advance
**Input.** Start the server with `--cells 1 --speed 0`. One caller connects, advances 300 and requests −10,000, and a second reads the status. Then the first sends advance 3,000, and the second a disconnect. To have both waiting as the advance begins, send them between a SIGSTOP and a SIGCONT of the server.

**The right answer.** The disconnect's reply shows tick 800 at the latest. NOTES.md says that "other callers are served during an advance of more than 500 ticks", and that "a request may wait for 500 ticks of each advance".

**What it did.** The whole advance ran first, and the reply showed tick 3,300, in 12 runs of 12. Behind advance 65,535, the disconnect waited for 5,500 to 11,500 ticks with one cell, 1,000 to 1,500 with the default 16, and 500 with 255. That's only a millisecond or so of real time, so the owner may prefer to reword the rule.

### For the owner to decide
- **A full server refuses a newcomer, even one who has come to open the switches.** README.md gives refusal 2, and also says that anyone may disconnect. With a limit of 1,024 files, 704 served callers filled it. So did callers who had sent just three bytes of a frame, and a newcomer was still refused 6 s later. Callers who had sent nothing made room at once.

### What I tried, and found right
All of it was on the built server.
- A server that was full for lack of files or of memory. It kept every served caller, even one whose only reply had been a refusal, and the controller's leaving still opened the switches.
- SIGTERM and SIGINT during one advance, 5,000 piped ones and 40 at once. It exited with 0 within 3.5 s, cut no reply short, and restarted on the same port with a fresh pack.
- The pace at speeds 1, 7 and 1,000, which was within 0.3%. After a pause of 3 s it made up the missed ticks, and firmware that had backed off meanwhile wasn't tripped.
- Floods of ten kinds of request, with 1, 16 and 255 cells. Another caller waited 5 ms at most. A plain reset stopped an advance within 500 ticks at each size.
- Controllers who fell silent, closed their sending side or sent a malformed frame, with up to 1,000 replies unread. Each lost the pack within 62 s.
- 3.2 million requests on one connection, and then 50,000 connections that were reset. Memory stayed near 3 MB, and no file was left open.
- A trip, its latch, its reset and its events after tick 2³².
- Precharges with the capacitor above the pack, with an empty cell, and at the edges of the inverter's leak, a cell's resistance and its temperature. A pack that was run flat reconnected and took a charging current, and balancing ended with the cells half a percent apart.
- Firmware that follows the limits through a whole charge and discharge, with and without a worn cell. Polling every 2 s or faster never tripped it. Polling every 5 s could, near empty, as the trip's rule says.
