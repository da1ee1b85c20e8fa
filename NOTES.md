# Notes

## Open questions
SPEC.md is a short brief, so these were decided without the owner.
- **What happens to a caller who asks for more than the limit?** The current is held to the limit, and each reply shows both numbers. A real pack can't do that and would trip. Refusing was ruled out, since the limits move between a poll and the next request.
- **Which cell is nearest its ceiling?** The one that would reach it at the lowest current. That's the fullest, unless another has enough extra resistance, in which case the limit is lower still.
- **Who controls the pack when there are several callers?** The one whose request started the precharge. Anyone may poll, open the switches or inject a failure, since there's no sign-in.
- **Has a controller gone once it closes its sending side?** Not until its requests have been answered, so a whole run can be piped in and still repeats exactly. But a plain hang-up looks the same until a reply bounces. So a controller who hangs up during its own advance keeps the pack until that advance is over, and usually through one more if it had queued any. Each is up to 11 simulated minutes, within the limits, and anyone may disconnect meanwhile. The alternative is to open the switches at once, and then a piped run would lose the pack at its first long advance.
- **Can a pack with an empty cell ever be charged?** Not once its switches are open and the capacitor has drained, since that cell can't supply the precharge and a charger is only reached through the main switch. `--charge` from 0 to 3 nearly always builds such a pack at 16 cells. The alternatives are to start every cell with a little charge, or to let the charger fill the capacitor.
- **Should the pack survive a restart?** It doesn't. The same options always give the same fresh pack.
- **Is it worth losing one odd request to keep web pages out?** It's taken to be. A connection that begins as HTTP, TLS or STUN does is closed with no reply, since a page could otherwise open the switches from a visitor's browser. One valid request looks like STUN, and gets no reply if it's a connection's first: setting a cell to 8,466 mΩ and −92 °C, with a leak of 16,896 to 17,151 mA.

## Rules that must always hold
1. The main switch never closes before the voltages on its two sides are close.
2. Charging is limited by the cell nearest its ceiling, whatever the average says. No cell is ever pushed over its ceiling.
3. Discharging is limited by the weakest cell. The inverter never pulls a cell under its floor.
4. Each cell's charge is accounted for exactly, in whole units.
5. No current flows beyond the published limits, apart from the precharge, and none flows while the switches are open.
6. Balancing takes charge only from the fullest cells, and never from the emptiest.
7. Only the caller who connected the pack sets its current, and the switches open when that caller goes away.

## Other rules
- Asking to connect again, as the controller, changes nothing. Nor does a disconnect while the switches are open, so a fault stays on show until the next connect.
- A precharge may use a cell's reserve between 3 V and 2.5 V, so that a pack that was run flat can still reach a charger. Only a restart replaces a cell that has leaked to empty while the switches are open.
- A leak drains a cell whatever the switches do, even under its floor. Neither a leak nor a bleed heats a cell or changes its voltage, except through the charge that's lost.
- The inverter's leak acts only while the main switch is open. Once it's closed, the requested current is all that flows, and the capacitor follows the pack's voltage at no cost in charge.
- If the machine can't keep up with `--speed`, simulated time falls behind. No tick is skipped.
- Other callers are served during an advance of more than 500 ticks, so they may see or change the pack partway through it. A request may wait for 500 ticks of each advance that's under way, even on a new connection.
- A shutdown gives advances about 3 s to finish. One that needs longer gets no reply, and its connection is closed.
- Requests that arrived before a hang-up may still be carried out. But a reset abandons its caller's advance within 500 ticks, unless over 64 KB of requests are queued behind it.
- A full server may make room by dropping a caller whose first request hasn't arrived, with refusal 2. It never drops one who has been served.
- When the main switch opens, for a request or a fault, the capacitor starts from the pack's voltage, and drains with a time constant of 5 s whenever no precharge is feeding it.
- A precharge's current is rounded up to a whole milliamp.
