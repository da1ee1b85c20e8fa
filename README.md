# Battery Pack Manager

A TCP server that simulates a battery pack of unequal cells, for inverter firmware to talk to. The pack precharges the inverter's capacitor before it closes its main switch, publishes current limits taken from its weakest cell, and bleeds its fullest cells. A caller can also make a cell fail, to see what the firmware does.

    stet build
    tmp/main --listen 127.0.0.1:9000

| Option | Default | |
|-|-|-|
| `--cells` | 16 | How many cells are in the string, from 1 to 255 |
| `--charge` | 50 | How full they start, in percent, give or take 3. Under 4, a cell may start empty, and the pack then can't connect |
| `--seed` | 1 | Picks each cell's capacity (18 to 22 Ah), resistance (4 to 8 mΩ) and ambient temperature (20 to 30 °C) |
| `--speed` | 1 | Simulated seconds for each real one, up to 1000. At 0, time moves only by `advance`, so a run repeats exactly |

Nothing is saved and there's no sign-in, so listen only where every caller is trusted.

This Python connects, asks for too much, and then makes a cell fail:

```python
import socket, struct, time

pack = socket.create_connection(("127.0.0.1", 9000)).makefile("rwb")

def call(what, layout, *fields):
    request = struct.pack(">" + layout, *fields)
    pack.write(struct.pack(">H", len(request)) + request)
    pack.flush()
    reply = pack.read(int.from_bytes(pack.read(2), "big"))
    assert reply[0] == 0, f"refused with code {reply[0]}"
    switches, _, _, volts, bus, current = struct.unpack_from(">BBQIIi", reply, 1)
    print(f"{what:12} pack {volts / 1e6:5.2f} V  bus {bus / 1e6:5.2f} V  {current / 1e3:7.3f} A")
    return switches

while call("connect", "B", 0x03) != 2:
    time.sleep(0.5)
call("draw 10 A", "Bi", 0x05, -10_000)
call("draw 500 A", "Bi", 0x05, -500_000)
call("cell 3 fails", "BBHbH", 0x11, 3, 400, 25, 0)
call("disconnect", "B", 0x04)
```

## How the pack behaves
Time moves in ticks of 10 ms. A positive current charges the cells. A cell rests at 2.8 V when it's empty and 4.2 V when it's full, and its resistance adds to that under current and warms it.

- **Precharge.** The 10 mF capacitor fills through 50 Ω, in about 2.6 s. The main switch closes when the capacitor is within 20 mV per cell of the string's resting voltage. The pack gives up after 5 s, or if a cell can't supply the current.
- **Limits.** Each is the lowest of the cells' own, and is 0 unless the main switch is closed. The current that flows is the requested one, held to the limits at every tick.

  | | A cell's rating | In full at | Falling to 0 at | Its voltage stays |
  |-|-|-|-|-|
  | Charging | Its capacity in an hour | 10 to 40 °C | 0 and 50 °C | At most 4.2 V |
  | Discharging | Twice that | −10 to 50 °C | −20 and 60 °C | At least 3 V |

  A cell that reaches −20 or 60 °C also opens the switches.
- **Balancing.** A cell is bled at 100 mA while it's at least 80% full, over half a percent fuller than the emptiest, and between 0 and 50 °C, unless the pack is discharging.
- **Control.** The caller who starts the precharge controls the pack until the switches open. They open when its connection ends, which includes 60 real seconds of silence.

## The protocol
Every message is a u16 size and then that many bytes. Numbers are big-endian. Each request gets one reply, in order. A connection that begins as HTTP, TLS or STUN does is closed with no reply.

| Request | Opcode | Then |
|-|-|-|
| Read the status | 0x01 | |
| Read the cells | 0x02 | |
| Connect, which starts a precharge | 0x03 | |
| Disconnect, which anyone may do | 0x04 | |
| Request a current | 0x05 | i32 mA |
| Advance time | 0x10 | u16 ticks |
| Set a cell's condition | 0x11 | u8 index from 0, u16 resistance in mΩ, i8 ambient °C, u16 leak in mA |
| Set the leak of the inverter's capacitor | 0x12 | u16 mA |

A refusal is one byte, and changes nothing:

| Code | Meaning |
|-|-|
| 1 | The request is malformed, and the connection is closed |
| 2 | The server is full, and the connection is closed |
| 3 | Another caller controls the pack |
| 4 | The main switch isn't closed |
| 5 | There's no such cell, or the resistance is 0 |

Any other reply is the status after the request:

| Offset | Type | Field |
|-|-|-|
| 0 | u8 | 0, for success |
| 1 | u8 | Switches: 0 open, 1 precharging, 2 connected |
| 2 | u8 | Fault: 0 none, 1 precharge timed out, 2 a cell couldn't supply the precharge, 3 temperature |
| 3 | u64 | Ticks since the start |
| 11, 15 | u32 | The voltage on the pack's side, and on the inverter's, in µV |
| 19, 23 | i32 | The current that's flowing, and the one that was requested, in mA |
| 27, 31 | u32 | The charge limit, and the discharge limit, in mA |
| 35, 43 | u64 | All that the string has been charged, and discharged, in µC |

For 0x02, a u8 count follows, and then 47 bytes for each cell:

| Offset | Type | Field |
|-|-|-|
| 0 | u8 | 1 if it's being bled |
| 1 | u32 | Voltage in µV |
| 5 | i32 | Temperature in thousandths of a °C |
| 9 | u32 | Capacity in mAh |
| 13 | u16 | Resistance in mΩ |
| 15, 23, 31, 39 | u64 | Its charge, its initial charge, all that was bled, and all that leaked, in µC |

## What's proved
These hold for any cells, requests and injected failures.

**Precharge**
- The main switch closes only from a precharge, with no current flowing, and with the capacitor within 20 mV per cell of the string's resting voltage. It closes at the first tick that ends so, unless a cell is too hot or cold. Otherwise the precharge gives up, within 5 s, and says why.
- Those are the voltages that a caller is shown. Until the switch closes, the inverter's side is the capacitor, and the pack's side is the resting voltage less the cells' sag under the precharge. A poll sees only the ends of ticks, so the last one before the switch closes may show a wider gap, which the last tick then closes.
- A precharge takes just what Ohm's law lets through the resistor and the cells, rounded up to a milliamp, or nothing if a cell can't supply that. It's never over 84 mA times the number of cells, even into a short.
- Until the switch closes, the capacitor holds what the cells gave it, less its leak and drain. No request moves it. When the main switch opens, for a request or a fault, it's left at the pack's voltage.

**Limits**
- While connected, each limit is the lowest of the cells' own. A cell's own is the largest current that keeps it within its rating, its voltage bound, and full and empty, or 0 if none does. Both limits are 0 while the main switch is open, and one full cell makes the charge limit 0.
- A rating is never above its full figure in the table, and reaches it at the temperatures given there.
- While connected, the current is the requested one held to those limits. While the switches are open, it's 0.
- No cell goes over 4.2 V. The inverter pulls none under 3 V, and a precharge none under 2.5 V. None is charged at or beyond 0 or 50 °C. If one is at or beyond −20 or 60 °C, the string carries nothing, and a tick that ends so opens the switches.

**Charge**
- For every cell, `charge = initial + charged − discharged − bled − leaked`, to the microcoulomb.
- Only time moves charge. Each tick moves exactly 10 ms of the current that was on show, of 100 mA from each cell that was shown as bleeding, and of the leak that each cell was given, until it's empty.
- A cell is bled exactly when it's at least 80% full, over half a percent fuller than another, and between 0 and 50 °C, and the pack isn't discharging.

**Control**
- A free pack goes to whoever asks for it, nobody else takes control until the switches have opened, and no two sessions get the same identity.
- Only the controller sets the requested current, and its request is always accepted while connected. That current is 0 each time the main switch closes.
- Anyone's disconnect opens the switches, and so does ending the controller's session. Ending another session changes nothing, and nor does a refused command.

**The wire**
- A request that's accepted is read as the table lays it out. Each field of a status or a cell's reading is the pack's own number, at the offset given.
- A cell's condition and the inverter's leak are set just as the request says, and no other command, tick or ending of a session changes them.
- Parsing a request, applying a command, ending a session and writing those replies never overflow or panic. Nor does a tick, for the first thousand years of simulated time.

## What's only tested
The proofs stop at the functions that parse a request, change the pack and write a reply. These are only tested:
- What joins those to the sockets: framing, giving each request to the right function with its own session's identity, that a closed, reset or silent connection ends its session, callers who act at once or in a crowd, and a shutdown.
- That every well-formed request is accepted by the parser, the refusals' codes, and what a full server does.
- The pace of time, and that the options build the cells that they describe.
- That a healthy precharge succeeds, in about 2.6 s, and that balancing does level the cells.
- The numbers in the model: the voltage curve between its ends, the ratings' slopes, and the warming. The proofs take a cell's resting voltage and temperature as the model gives them.

Any other arithmetic is checked for overflow at run time.
