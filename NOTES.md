# Notes

## Rules that must always hold
1. The main switch never closes before the voltages on its two sides are close.
2. Charging is limited by the cell nearest its ceiling, whatever the average says. No cell is ever pushed over its ceiling.
3. Discharging is limited by the weakest cell. The inverter never pulls a cell under its floor.
4. Each cell's charge is accounted for exactly, in whole units.
5. No current flows beyond the published limits, apart from the precharge, and none flows while the switches are open.
6. Balancing takes charge only from the fullest cells, and never from the emptiest.
7. Only the controller, which is the caller who connected the pack, sets its current.
8. The pack trips exactly when the count reaches a grace above 0, so firmware that stays within the limits never trips it.
9. After a trip, nothing starts a precharge or lets current through the switches until a reset, at least 1,000 ticks later.
10. Every change of the switches is recorded once, in order, with its true tick and cause, however time is advanced. A kept event never changes.
11. A cell has the last capacity that was accepted for it, or else the one that it began with. Nothing but 0x14 or a restart changes it.
12. From the reply to 0x14 on, every reading and limit goes by the new capacity.
13. The switches open when the controller goes away, within 500 ticks of when that's known. A TCP reset makes it known even during the controller's own advance, though that isn't promised with over 64 KB of requests queued. Closing the sending side doesn't until every request has been answered, so a piped run that's still reading gets every reply. A plain hang-up looks the same until a reply bounces.
14. The numbers in a valid request never cost a caller its reply or its connection, unless the connection's fifth to eighth bytes are `21 12 a4 42`.
15. Stray HTTP, TLS or STUN never changes the pack, except that STUN that's split within its first eight bytes may pass for a request. A whole request is carried out at once, since an emergency stop mustn't wait.

## Other rules

### Cells
- The cell nearest its ceiling is the one that would reach it at the lowest current. That's the fullest, unless another has enough extra resistance, in which case the limit is lower still.
- A cell's initial charge never changes, so a worn cell's may be more than it can now hold.
- A leak drains a cell whatever the switches do, even under its floor. Neither a leak nor a bleed heats a cell or changes its voltage, except through the charge that's lost.

### The precharge and the capacitor
- A precharge may use a cell's reserve between 3 V and 2.5 V, so that a pack that was run flat can still reach a charger. But an empty cell can't supply one. So once the switches are open and the capacitor has drained, its pack can't be charged, and only a restart replaces that cell.
- The capacitor drains with a time constant of 5 s whenever the main switch is open and no precharge is feeding it.
- The inverter's leak acts only while the main switch is open. Once it's closed, the requested current is all that flows, and the capacitor follows the pack's voltage at no cost in charge.

### Requests
- A request for more than the limit is never refused, since the limits move between a poll and the next request.
- Asking to connect again, as the controller, changes nothing. Nor does a disconnect while the switches are open, so a fault stays on show until the next connect, or for a trip until a reset.
- Setting the grace and margin zeroes the count even if they're the same as before. It doesn't end an offence, so one that goes on gets no second event of kind 7.
- A tick counts as connected if the main switch is closed as it begins. So an offence that ends because the switches opened gets no event of kind 8.

### The server
- The same options always give the same fresh pack. So a restart clears a trip and the record, restores the grace and the margin, and undoes any wear.
- If the machine can't keep up with `--speed`, simulated time falls behind. No tick is skipped.
- Other callers may see or change the pack partway through an advance. It gives them a turn at the end of a batch of 500 ticks, once it has run for a real millisecond. So a request, even on a new connection, or the news that a caller has gone may wait for that millisecond and 500 more ticks of each advance that's under way. No fixed number of ticks bounds that: it has been 500 with 255 cells, and up to 1,500 with 16 and 12,500 with one, those two in about 2 ms or less.
- A first request has 5 s in all before it may have to give way, however its bytes trickle in. In a flood, a caller who has sent under two bytes may be dropped sooner.
- A shutdown gives advances about 3 s to finish. One that needs longer gets no reply, and its connection is closed.
