# Battery Pack Manager

This TCP server simulates a battery pack, so that you can test an inverter's firmware without a real one. The pack is a string of unequal cells. It tells the firmware how much current it may draw or supply, going by the weakest cell. If the firmware keeps asking for more, the pack *trips*: it opens its switches, and records why. You can make a cell fail or wear it down, to see what the firmware does.

Connecting the pack begins with a *precharge*. An inverter has a large capacitor, which would take a huge current if the main switch closed while it was empty. So the pack first fills it gently through a resistor, and closes the main switch only when the voltages on its two sides are close.

The pack's rules on the precharge, the limits, the trip and each cell's charge are [proved](#whats-proved). The handling of connections, the pace of time and the numbers in the cells' model are [only tested](#whats-only-tested).

## Running it
Build the server and start it. With `--speed 0`, time moves only when a caller advances it, in *ticks* of 10 ms, so a run repeats exactly.

    stet build
    tmp/main --listen 127.0.0.1:9000 --speed 0

Then run this with Python 3 in another terminal. It connects the pack, draws 30 A, makes cell 3 fail, and reads why the pack tripped.

```python
import socket, struct

pack = socket.create_connection(("127.0.0.1", 9000)).makefile("rwb")

CONNECT, REQUEST_CURRENT, READ_RECORD, ADVANCE, SET_CONDITION = 0x03, 0x05, 0x08, 0x10, 0x11
SWITCHES = ["open", "precharging", "connected"]
KINDS = {1: "precharge began", 2: "main switch closed", 5: "fault", 7: "offence began"}
REASONS = {1: "rating", 2: "temperature", 3: "voltage or charge"}

def call(layout, *fields):
    request = struct.pack(">" + layout, *fields)
    pack.write(struct.pack(">H", len(request)) + request)
    pack.flush()
    reply = pack.read(int.from_bytes(pack.read(2), "big"))
    assert reply[0] == 0, f"refused with code {reply[0]}"
    return reply

def show(step, status):
    switches, fault, _, _, _, current, _, _, limit = struct.unpack_from(">BBQIIiiII", status, 1)
    print(f"{step:13}{SWITCHES[switches]:12} fault {fault} {current:7} mA, may draw {limit}")

show("connect", call("B", CONNECT))
show("wait 3 s", call("BH", ADVANCE, 300))
show("draw 30 A", call("Bi", REQUEST_CURRENT, -30_000))
show("cell 3 fails", call("BBHbH", SET_CONDITION, 3, 400, 25, 0))  # 400 mΩ, 25 °C and no leak
show("wait 2 s", call("BH", ADVANCE, 200))

events = struct.iter_unpack(">QQBBiIBB", call("BQ", READ_RECORD, 0)[52:])
for _, tick, kind, _, requested, limit, cell, reason in events:
    print(f"tick {tick:3}: {KINDS[kind]}")
    if reason:
        print(f"  asked for {requested} mA, but cell {cell}'s {REASONS[reason]} allowed {limit}")
```

On a fresh server, it prints this:

```text
connect      precharging  fault 0   -1215 mA, may draw 0
wait 3 s     connected    fault 0       0 mA, may draw 36642
draw 30 A    connected    fault 0  -30000 mA, may draw 36642
cell 3 fails connected    fault 0   -2049 mA, may draw 2049
wait 2 s     open         fault 5       0 mA, may draw 0
tick   0: precharge began
tick 257: main switch closed
tick 301: offence began
  asked for -30000 mA, but cell 3's voltage or charge allowed 2049
tick 500: fault
  asked for -30000 mA, but cell 3's voltage or charge allowed 2049
```

The failing cell cut the limit from 36.6 A to 2 A, and the pack held the current to that at once. The script went on asking for 30 A, which is an *offence*. After 200 ticks of that, the pack tripped with fault 5, which means that it was discharging. To run the script again, restart the server.

`--listen` is required, and the other options have defaults:

| Option | Default | Meaning |
|-|-|-|
| `--cells` | 16 | The string has this many cells, from 1 to 255. |
| `--charge` | 50 | The cells start this full, in percent, give or take 3. Under 4, a cell may start empty, and the pack then can't connect. |
| `--seed` | 1 | This picks each cell's capacity (18 to 22 Ah), resistance (4 to 8 mΩ) and ambient temperature (20 to 30 °C). |
| `--speed` | 1 | This many simulated seconds pass for each real one, from 0 to 1000. |

A bad option ends the program with exit code 2, and a port that's in use with exit code 1. Nothing is saved and there's no sign-in, so listen only where every caller is trusted.

## How the pack behaves
A positive current charges the cells. A cell rests at 2.8 V when it's empty and 4.2 V when it's full, and its resistance adds to that under current and warms it.

- **Precharge.** The 10 mF capacitor fills through 50 Ω, in about 2.6 s. The main switch closes when the capacitor is within 20 mV per cell of the string's resting voltage. The pack gives up after 5 s, or if a cell can't supply the current.
- **Limits.** Each is the lowest of the cells' own, and is 0 unless the main switch is closed. The current that flows is the requested one, held to the limits at every tick.

  | | A cell's rating | In full at | Falling to 0 at | Its voltage stays |
  |-|-|-|-|-|
  | Charging | Its capacity in an hour | 10 to 40 °C | 0 and 50 °C | At most 4.2 V |
  | Discharging | Twice that | −10 to 50 °C | −20 and 60 °C | At least 3 V |

  A cell that reaches −20 or 60 °C also opens the switches.
- **The trip.** A tick *offends* if, as it begins, the main switch is closed and the requested current exceeds its direction's limit by more than the *margin*. A *count* rises by 1 with each offending tick, and falls by 1 with any other, never below 0. The tick that brings it to the *grace* moves its charge as usual, and then opens the switches with fault 4 or 5, by that tick's request. That outranks a temperature fault.

  The grace starts at 200 ticks and the margin at 1,000 mA. Setting them zeroes the count, and so does opening the switches. With a grace of 0 the count stays 0 and nothing trips, but offences are still recorded.
- **The latch.** After a trip nobody controls the pack, and nobody can connect it. Only a reset clears the fault, once 1,000 ticks have passed, and it leaves the switches open. With no trip on show, a reset succeeds and changes nothing.
- **The record.** The pack keeps its latest 1,000 events, numbered from 1 without gaps. Reading removes nothing, and a request that changes nothing records nothing.
- **Balancing.** A cell is bled at 100 mA while it's at least 80% full, over half a percent fuller than the emptiest, and between 0 and 50 °C, unless the pack is discharging.
- **Wear.** Anyone may set a cell's capacity, down or up, whatever the switches are doing. The cell keeps its charge, so a smaller cell is a fuller one, and its voltage, the limits, the current and the balancing follow at once. A larger cell is an emptier one, and if it then rests under 3 V, the discharge limit is 0. A capacity with no room for that charge is refused, so discharge a cell first to wear it further. The least that fits is its charge in µC over 3,600,000, rounded up.

## How callers are served
- **Control.** The caller who starts the precharge is the *controller* until the switches open, and only it may request a current. The switches open when its connection ends.
- **Silence.** A connection ends after 60 real seconds of silence. Taking waiting replies counts as a sign of life, so a slow reader may keep the pack for minutes after its last request. But the server can't see it read replies that TCP has already delivered, so to be sure of the pack, send a request more often than once a minute.
- **A piped run.** A caller may send all of its requests at once and close its sending side. So long as it's still reading, it gets every reply, and it keeps the pack until its last request has been answered.
- **A TCP reset.** Resetting a connection abandons that caller's advance within 500 ticks, even if its sending side was closed first. That isn't promised with over 64 KB of requests queued behind the advance.
- **A hang-up.** A plain hang-up looks like a piped run until a reply bounces, which resets the connection. So requests that arrived before it may still be carried out, and a controller who hangs up during its own advance keeps the pack, and its current, until that advance is over.
- **A full server.** When the server is full, a caller whose first request has stalled for over 5 s gives way to a newcomer, and gets refusal 2. A caller who has been served is never dropped for room, so a server that's full of those refuses a newcomer, even one who has come to disconnect.
- **Other protocols.** A connection that begins as HTTP, TLS or STUN does is closed with no reply, and changes nothing. That's judged once, by the bytes that have arrived with its first frame, so STUN that's split within its first eight bytes may pass for a request, and HTTP or TLS whose first piece is too short to recognize gets refusal 1. A valid request is answered whatever its numbers, with one exception: a connection whose fifth to eighth bytes are `21 12 a4 42`, as STUN's are, may be closed with no reply.

## The protocol
Every message is a u16 size and then that many bytes. Numbers are big-endian. Each request gets one reply, in order.

| Request | Opcode | Then |
|-|-|-|
| Read the status | 0x01 | |
| Read the cells | 0x02 | |
| Connect, which starts a precharge | 0x03 | |
| Disconnect, which anyone may do | 0x04 | |
| Request a current | 0x05 | i32 mA |
| Reset a trip | 0x06 | |
| Read the limits' causes, and the count | 0x07 | |
| Read the record | 0x08 | u64 number of the first event that's wanted |
| Advance time | 0x10 | u16 ticks |
| Set a cell's condition | 0x11 | u8 index from 0, u16 resistance in mΩ, i8 ambient °C, u16 leak in mA |
| Set the leak of the inverter's capacitor | 0x12 | u16 mA |
| Set the grace and the margin | 0x13 | u16 grace in ticks, u16 margin in mA |
| Set a cell's capacity | 0x14 | u8 index from 0, u32 capacity in mAh, from 1,000 to 100,000 |

A refusal is one byte, and changes nothing:

| Code | Meaning |
|-|-|
| 1 | The request is malformed, and the connection is closed |
| 2 | The server is full, and the connection is closed |
| 3 | Another caller controls the pack |
| 4 | The main switch isn't closed |
| 5 | There's no such cell, the resistance is 0, or the capacity is out of range or too small for the cell's charge |
| 6 | The pack has tripped. A connect needs a reset first, and a reset needs 1,000 ticks to have passed |

Any other reply is the status after the request:

| Offset | Type | Field |
|-|-|-|
| 0 | u8 | 0, for success |
| 1 | u8 | Switches: 0 open, 1 precharging, 2 connected |
| 2 | u8 | Fault: 0 none, 1 precharge timed out, 2 a cell couldn't supply the precharge, 3 temperature, 4 tripped while charging, 5 tripped while discharging |
| 3 | u64 | Ticks since the start |
| 11, 15 | u32 | The voltage on the pack's side, and on the inverter's, in µV |
| 19, 23 | i32 | The current that's flowing, and the one that was requested, in mA |
| 27, 31 | u32 | The charge limit, and the discharge limit, in mA |
| 35, 43 | u64 | All that the string has been charged, and discharged, in µC |

For 0x02, a u8 count follows, and then 47 bytes for each cell:

| Offset | Type | Field |
|-|-|-|
| 0 | u8 | 1 if it's being bled |
| 1 | u32 | Voltage in µV |
| 5 | i32 | Temperature in thousandths of a °C |
| 9 | u32 | Capacity in mAh |
| 13 | u16 | Resistance in mΩ |
| 15, 23, 31, 39 | u64 | Its charge, its initial charge, all that was bled, and all that leaked, in µC |

For 0x07, these follow the status:

| Offset | Type | Field |
|-|-|-|
| 51, 52 | u8 | The charge limit's cell, and its reason |
| 53, 54 | u8 | The discharge limit's cell, and its reason |
| 55, 57, 59 | u16 | The count, the grace and the margin |

The cell is the lowest-numbered whose own limit is the pack's. The reason is the first of these that equals that limit: 1 its full rating, 2 its rating reduced by temperature, 3 what its voltage or charge allows. Both are 0 unless the pack is connected.

For 0x08, a u8 count follows the status, and then the oldest kept events with at least that number, in order, and 100 at most. Each has 28 bytes:

| Offset | Type | Field |
|-|-|-|
| 0 | u64 | Its number |
| 8 | u64 | Ticks, as the status shows them after that tick or request |
| 16 | u8 | Its kind |
| 17 | u8 | The fault for kind 5, and otherwise 0 |
| 18 | i32 | The requested current in mA |
| 22 | u32 | The limit that it exceeded, in mA |
| 26, 27 | u8 | That limit's cell, and its reason |

For kind 7 and a trip, the last four fields are as that tick began. Otherwise they're 0. Within a tick, kind 7 or 8 comes before kind 5.

| Kind | Meaning |
|-|-|
| 1 | A precharge began |
| 2 | The main switch closed |
| 3 | A disconnect opened the switches |
| 4 | The controller's leaving opened them |
| 5 | A fault opened them |
| 6 | A trip was reset |
| 7 | A tick offended, and the one before didn't |
| 8 | A connected tick didn't offend, and the one before did |

## What's proved
`stet prove` shows that these hold for any cells, requests and injected failures. A *command* is any request but a read or an advance, and a *session* is the server's side of one caller's connection.

### The precharge
| Subject | What's proved |
|-|-|
| Closing | The main switch closes only from a precharge, with the capacitor within 20 mV per cell of the string's resting voltage. The current is then 0. |
| When it closes | It closes at the first tick that ends with them that close, unless a cell is too hot or cold. |
| Giving up | A precharge that doesn't close it gives up within 5 s, and says why. |
| The voltages on show | Until the switch closes, the inverter's side is the capacitor. The pack's side is the resting voltage, less the cells' sag under the precharge. |
| The current | A precharge takes just what Ohm's law lets through the resistor and the cells, rounded up to a milliamp, or nothing if a cell can't supply that. |
| A short | That's never over 84 mA times the number of cells, even into a short. |
| The capacitor | Until the switch closes, it holds what the cells gave it, less its leak and drain. No request moves it. |
| Opening | When the main switch opens, for a request or a fault, the capacitor is left at the pack's voltage under the load that it had. |

A poll sees only the ends of ticks. So the last one before the switch closes may show a wider gap, which the last tick then closes.

### The limits
| Subject | What's proved |
|-|-|
| The pack's limits | While connected, each is the lowest of the cells' own. Both are 0 while the main switch is open. |
| A cell's own | It's the largest current that keeps the cell within its rating, its voltage bound, and full and empty, or 0 if none does. |
| A full cell | One full cell makes the charge limit 0. |
| Ratings | A rating is never above its full figure, and reaches it at the temperatures given [above](#how-the-pack-behaves). |
| The current | While connected, it's the requested one held to the limits. While the switches are open, it's 0. |
| Voltage | No cell goes over 4.2 V. The inverter pulls none under 3 V, and a precharge none under 2.5 V. A leak or a larger capacity can still leave one under 3 V. |
| Temperature | No cell is charged at or beyond 0 or 50 °C. While one is at or beyond −20 or 60 °C, no current flows, and the switches open if it's still there as a tick ends. |
| Causes | Each limit's cell and reason are the ones described for 0x07. |

### The trip
| Subject | What's proved |
|-|-|
| Tripping | A tick trips the pack exactly when it brings the count to a grace above 0. The fault is for its request's direction, whatever the temperature. |
| Obedient firmware | A tick whose request is within the limits never trips the pack. |
| The count | It moves as described above. Only a tick, setting the grace and margin, or opening the switches changes it, and only 0x13 changes those two. |
| The latch | From a trip until a reset, the switches stay open, the fault stays on show and no charge passes through them, whatever is asked and however long it lasts. |
| A reset | It clears a trip exactly when 1,000 ticks have passed, and does nothing if there's no trip. |

### The record
| Subject | What's proved |
|-|-|
| New events | Each change of the switches, reset of a trip, and start or end of an offence adds one event, in order, with its true tick, kind, fault and cause. Nothing else adds one. That's proved of each command, each ending of a session and each tick. |
| Old events | No event ever changes or gets another number. An advance of any length only adds to the record. |
| Reading | A read gives exactly the first 100, or all, of the latest 1,000 that have at least the number asked for. |

### Charge
| Subject | What's proved |
|-|-|
| The books | For every cell, `charge = initial + charged − discharged − bled − leaked`, to the microcoulomb. |
| A tick | Only time moves charge. Each tick moves exactly 10 ms of the current that was on show, of 100 mA from each cell that was shown as bleeding, and of the leak that each cell was given, until it's empty. |
| Balancing | A cell is bled exactly when it's at least 80% full, over half a percent fuller than another, and between 0 and 50 °C, and the pack isn't discharging. |

### Wear and failures
| Subject | What's proved |
|-|-|
| Setting a capacity | A command to set one that's in range succeeds exactly when the cell exists and its charge fits, from anyone and at any time. No cell is ever more than full. |
| Keeping it | Each cell has the last capacity that was accepted for it, or else the one that it began with. No other command, tick or ending of a session changes it. |
| What follows it | A cell's ratings, and how full it is, go by the capacity that it has now. That its voltage follows is only tested. |
| What doesn't | Setting a capacity takes no time, moves no charge and records no event. It leaves the switches, the fault, the requested current and the count alone, and every cell's condition and temperature. |
| Failures | A cell's condition and the inverter's leak are set just as the request says. No other command, tick or ending of a session changes them. |

### Control
| Subject | What's proved |
|-|-|
| Taking control | A free pack goes to whoever asks for it, unless a trip is on show. Nobody else takes control until the switches have opened. |
| Identity | No two sessions get the same identity. |
| The requested current | Only the controller sets it, and its request is always accepted while connected. It's 0 each time the main switch closes. |
| Opening the switches | Anyone's disconnect opens them, and so does ending the controller's session. |
| No effect | Ending another session changes nothing, and nor does a refused command. |

### The wire
| Subject | What's proved |
|-|-|
| Requests | A request that's accepted is read as the protocol's table lays it out. |
| Replies | Each field of a status, a cell's reading, a reply to 0x07 or an event is the pack's own number, at the offset given. |
| Other protocols | An opening whose first frame has a size of 16 or less, as every request's does, is taken for HTTP, TLS or STUN exactly when its fifth to eighth bytes are `21 12 a4 42`. |
| Panics | Parsing a request, applying a command, ending a session and writing those replies never overflow or panic. Nor does a tick, for the first thousand years of simulated time. The one exception is running out of event numbers, after 2⁶³ events. |

## What's only tested
The proofs stop at the functions that parse a request, change the pack and write a reply. `stet test --scripts` tests the rest:
- **Connections.** Requests are framed, and each goes to the right function with its own session's identity. A closed, reset or silent connection ends its session.
- **Callers.** Piped runs, TCP resets, hang-ups and a full server are handled as [described above](#how-callers-are-served). Callers who act at once or in a crowd are served, and the server shuts down cleanly.
- **Other protocols.** Real HTTP, TLS and STUN are recognized. A connection's opening, and nothing later, is judged before any request is carried out.
- **Refusals.** Each has the code in the table, and no valid request is taken for a malformed or out-of-range one.
- **A new pack.** The options build the cells that they describe. The grace is 200, the margin is 1,000 and the record is empty.
- **Time.** It keeps the pace that `--speed` gives. An advance runs just the ticks that were asked for and does nothing else, so one long advance leaves the same record as several short ones.
- **Progress.** A healthy precharge succeeds, in about 2.6 s, and balancing does level the cells.
- **The cells' model.** The proofs take a cell's resting voltage and temperature as the model gives them. How that voltage follows the charge and capacity is only tested, and so are the ratings' slopes and the warming.

Any other arithmetic is checked for overflow at run time.

## Finding your way in the code
A request passes through these files in src/, in this order:
1. talk.stet reads a connection's frames, and protocol.stet turns them into requests.
2. state.stet decides whether this caller may make the change.
3. pack.stet and its parts in pack/ hold the pack's rules, and cell.stet has the model of one cell. pack/tick.stet is a good place to start.

NOTES.md has the rules that must always hold, and the smaller ones that this page leaves out.
