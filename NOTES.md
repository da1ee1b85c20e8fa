# Notes

## Open questions
- **Does rule 15 have to cover STUN that's split within its first eight bytes?** A header that begins `00 01 04` and pauses there is, byte for byte, a newcomer's disconnect, which rule 14 says to answer. For now a whole request is carried out without waiting to see whether the cookie follows. The other choice is to hold back every short first request for a while, an emergency stop included, and a longer pause would still get through.

## Rules that must always hold
1. The main switch never closes before the voltages on its two sides are close.
2. Charging is limited by the cell nearest its ceiling, whatever the average says. No cell is ever pushed over its ceiling.
3. Discharging is limited by the weakest cell. The inverter never pulls a cell under its floor.
4. Each cell's charge is accounted for exactly, in whole units.
5. No current flows beyond the published limits, apart from the precharge, and none flows while the switches are open.
6. Balancing takes charge only from the fullest cells, and never from the emptiest.
7. Only the caller who connected the pack sets its current, and the switches open when that caller goes away.
8. The pack trips exactly when the count reaches a grace above 0, so firmware that stays within the limits never trips it.
9. After a trip, nothing starts a precharge or lets current through the switches until a reset, at least 1,000 ticks later.
10. Every change of the switches is recorded once, in order, with its true tick and cause, however time is advanced. A kept event never changes.
11. A cell has the last capacity that was accepted for it, or else the one that it began with. Nothing but 0x14 or a restart changes it.
12. From the reply to 0x14 on, every reading and limit goes by the new capacity.
13. A controller who's known to have gone loses the pack within 500 ticks, and a piped run that's still reading gets every reply.
14. The numbers in a valid request never cost a caller its reply or its connection, unless the connection's fifth to eighth bytes are `21 12 a4 42`.
15. Stray HTTP, TLS or STUN never changes the pack.

## Other rules
- A request for more than the limit is never refused, since the limits move between a poll and the next request. The current is held to the limit, and the pack trips if the caller keeps it up.
- The cell nearest its ceiling is the one that would reach it at the lowest current. That's the fullest, unless another has enough extra resistance, in which case the limit is lower still.
- A controller who closes its sending side hasn't gone until its requests have been answered, so a whole run can be piped in. A plain hang-up looks the same until a reply bounces, which resets the connection. So a controller who hangs up during its own advance keeps the pack until that advance is over.
- A pack with an empty cell can't be charged once its switches are open and the capacitor has drained, since that cell can't supply the precharge.
- The same options always give the same fresh pack. A restart also clears a trip, the record, the grace and the margin, and undoes any wear.
- HTTP or TLS whose first piece is too short to recognize gets refusal 1, as any other malformed frame does.
- A cell's initial charge never changes, so a worn cell's may be more than it can now hold.
- A larger capacity makes a cell emptier, and may leave it resting under its floor. The discharge limit is then 0.
- Asking to connect again, as the controller, changes nothing. Nor does a disconnect while the switches are open, so a fault stays on show until the next connect, or for a trip until a reset. A reset leaves any other fault on show.
- A tick counts as connected if the main switch is closed as it begins. So an offence that ends because the switches opened gets no event of kind 8.
- Setting the grace and margin zeroes the count even if they're the same as before. It doesn't end an offence, so one that goes on gets no second event of kind 7.
- A precharge may use a cell's reserve between 3 V and 2.5 V, so that a pack that was run flat can still reach a charger. Only a restart replaces a cell that has leaked to empty while the switches are open.
- A leak drains a cell whatever the switches do, even under its floor. Neither a leak nor a bleed heats a cell or changes its voltage, except through the charge that's lost.
- The inverter's leak acts only while the main switch is open. Once it's closed, the requested current is all that flows, and the capacitor follows the pack's voltage at no cost in charge.
- If the machine can't keep up with `--speed`, simulated time falls behind. No tick is skipped.
- Other callers may see or change the pack partway through an advance. It gives them a turn at the end of a batch of 500 ticks, once it has run for a real millisecond. So a request may wait for that millisecond and 500 more ticks of each advance that's under way, even on a new connection. No fixed number of ticks bounds that: it has been 500 with 255 cells, and up to 1,500 with 16 and 12,500 with one, those two in about 2 ms or less. Behind other callers' advances, the server may take as long to learn that a controller has gone.
- A shutdown gives advances about 3 s to finish. One that needs longer gets no reply, and its connection is closed.
- Requests that arrived before a hang-up may still be carried out. But a TCP reset abandons its caller's advance within 500 ticks, whether or not the sending side was closed first. That isn't promised if over 64 KB of requests are queued behind the advance.
- A first request has 5 s in all before it may have to give way, however its bytes trickle in. In a flood, a caller who has sent under two bytes may be dropped sooner.
- When the main switch opens, for a request or a fault, the capacitor starts from the pack's voltage under the load that it had, and drains with a time constant of 5 s whenever no precharge is feeding it.
- A precharge's current is rounded up to a whole milliamp.
