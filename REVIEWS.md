# Reviews

## 2027-01-06, at dbaf18b
One small bug, in how a connection ends. I found none in the pack's own rules.

### Bug: a piped run that's killed keeps the pack, and goes on drawing current
**Input.** Start the server with `--cells 255 --speed 0`. Send connect, advance 300, request −10,000 and advance 65,535 together, and close the sending side, as a piped run does. After 0.2 s, close the socket with the replies unread, which resets the connection:

```python
import socket, time

run = socket.create_connection(("127.0.0.1", 9000))
run.sendall(bytes.fromhex("000103 000310012c 000505ffffd8f0 000310ffff"))
run.shutdown(socket.SHUT_WR)
time.sleep(0.2)
run.close()
```

**The right answer.** The switches open within 500 ticks of the reset. NOTES.md says that "a TCP reset abandons its caller's advance within 500 ticks, unless over 64 KB of requests are queued behind it", and nothing is queued here. Its line on a controller who closes its sending side is there so that the replies can be read, and this caller can no longer read any.

**What it did.** The reset arrived by tick 8,800, but the whole advance ran, and the switches opened at tick 65,835. That drew another 1.6 Ah for a caller who had gone, and a second caller's connect got refusal 3 meanwhile. It happened in six runs of six, with 255 cells and with 16. Without the `shutdown` line, the switches open at once.

### For the owner to decide
NOTES.md names each of these gaps. I tried them, and each could surprise a tester.
- **0x14 refuses capacities that the ticket allows.** In the default pack, cell 3 gets refusal 5 for 1,000, 8,000 or 11,517 mAh, and takes 11,518. With `--charge 100`, 6 of the 16 cells can't lose even 1 mAh. The code is the same as for a missing cell, so it doesn't tell a tester to discharge first. This is the open question in NOTES.md.
- **A controller's plain hang-up doesn't stop its advance.** One that left by tick 8,800 drew 10 A until tick 65,835. With more advances queued, it drew until tick 131,370, for 3.6 Ah in all. A reset behind 69 KB of requests also ran to tick 65,835.
- **An empty cell strands the pack until a restart.** With `--charge 5` and the switches open, leak cell 3 dry and then mend it. A connect ends in fault 2, so no charger can reach it.
- **A larger capacity can trip a low pack.** With `--charge 5` and 5 A being drawn, setting cell 3 to 100,000 mAh leaves it at 2.974 V, under its floor. The discharge limit is 0, and fault 5 follows in 200 ticks unless the firmware backs off.
- **A first request that looks like STUN gets no reply.** That's so for all three that NOTES.md lists, though a tester is unlikely to send one.

### What I tried, and found right
All of it was on the built server.
- 62,000 random requests from two callers, over 155 packs of 1 to 255 cells, with hang-ups and values at each edge. Every reply matched a Python model byte for byte, and the runs reached every fault and kind of event. The model took its curve and rounding from the code.
- Whole charges and discharges with cells of 1,000, 12,000 and 100,000 mAh, and wear that drops the pack under its capacitor during a precharge.
- 50 callers at once connecting, wearing cells and hanging up, with 255 cells at `--speed 1000`. The books balanced, and none of the 2,606 events that they read changed.
- Up to 50,000 piped requests, and floods of advances. No reply was lost, and another caller waited 30 ms at most.
- Controllers who fall silent, stop within a frame or stop reading lost the pack after about 60 s. Slow ones kept it.
- Empty, oversized and foreign frames, a malformed one behind 3,000 good ones, bad options, and README.md's examples.

I didn't try a full server, or a shutdown during an advance.
