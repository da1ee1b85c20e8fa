# Battery Pack Manager

A TCP server that simulates a battery pack of unequal cells, for inverter firmware to talk to. The pack precharges the inverter's capacitor before it closes its main switch, publishes current limits taken from its weakest cell, and bleeds its fullest cells. A caller can also make a cell fail, to see what the firmware does.

    stet build
    tmp/main --listen 127.0.0.1:9000

| Option | Default | |
|-|-|-|
| `--cells` | 16 | How many cells are in the string, from 1 to 255 |
| `--charge` | 50 | How full they start, in percent, give or take 3 |
| `--seed` | 1 | Picks each cell's capacity (18 to 22 Ah), resistance (4 to 8 mΩ) and ambient temperature (20 to 30 °C) |
| `--speed` | 1 | Simulated seconds for each real one, up to 1000. At 0, time moves only by `advance`, so a run repeats exactly |

Nothing is saved and there's no sign-in, so listen only where every caller is trusted.

This Python connects, asks for too much, and then makes a cell fail:

```python
import socket, struct, time

pack = socket.create_connection(("127.0.0.1", 9000)).makefile("rwb")

def call(what, layout, *fields):
    request = struct.pack(">" + layout, *fields)
    pack.write(struct.pack(">H", len(request)) + request)
    pack.flush()
    reply = pack.read(int.from_bytes(pack.read(2), "big"))
    assert reply[0] == 0, f"refused with code {reply[0]}"
    switches, _, _, volts, bus, current = struct.unpack_from(">BBQIIi", reply, 1)
    print(f"{what:12} pack {volts / 1e6:5.2f} V  bus {bus / 1e6:5.2f} V  {current / 1e3:7.3f} A")
    return switches

while call("connect", "B", 0x03) != 2:
    time.sleep(0.5)
call("draw 10 A", "Bi", 0x05, -10_000)
call("draw 500 A", "Bi", 0x05, -500_000)
call("cell 3 fails", "BBHbH", 0x11, 3, 400, 25, 0)
call("disconnect", "B", 0x04)
```

## How the pack behaves
Time moves in ticks of 10 ms. A positive current charges the cells. A cell rests at 2.8 V when it's empty and 4.2 V when it's full, and its resistance adds to that under current and warms it.

- **Precharge.** The 10 mF capacitor fills through 50 Ω, in about 2.6 s. The main switch closes when the capacitor is within 20 mV per cell of the string's resting voltage. The pack gives up after 5 s, or if a cell can't supply the current.
- **Limits.** Each is the lowest of the cells' own, and is 0 unless the main switch is closed. The current that flows is the requested one, held to the limits at every tick.

  | | A cell's rating | In full at | Falling to 0 at | Its voltage stays |
  |-|-|-|-|-|
  | Charging | Its capacity in an hour | 10 to 40 °C | 0 and 50 °C | At most 4.2 V |
  | Discharging | Twice that | −10 to 50 °C | −20 and 60 °C | At least 3 V |

  A cell that reaches −20 or 60 °C also opens the switches.
- **Balancing.** A cell is bled at 100 mA while it's at least 80% full, over half a percent fuller than the emptiest, and between 0 and 50 °C, unless the pack is discharging.
- **Control.** The caller who starts the precharge controls the pack until the switches open. They open when its connection ends, which includes 60 real seconds of silence.

## The protocol
Every message is a u16 size and then that many bytes. Numbers are big-endian. Each request gets one reply, in order.

| Request | Opcode | Then |
|-|-|-|
| Read the status | 0x01 | |
| Read the cells | 0x02 | |
| Connect, which starts a precharge | 0x03 | |
| Disconnect, which anyone may do | 0x04 | |
| Request a current | 0x05 | i32 mA |
| Advance time | 0x10 | u16 ticks |
| Set a cell's condition | 0x11 | u8 index from 0, u16 resistance in mΩ, i8 ambient °C, u16 leak in mA |
| Set the leak of the inverter's capacitor | 0x12 | u16 mA |

A refusal is one byte, and changes nothing:

| Code | Meaning |
|-|-|
| 1 | The request is malformed, and the connection is closed |
| 2 | The server is full, and the connection is closed |
| 3 | Another caller controls the pack |
| 4 | The main switch isn't closed |
| 5 | There's no such cell, or the resistance is 0 |

Any other reply is the status after the request:

| Offset | Type | Field |
|-|-|-|
| 0 | u8 | 0, for success |
| 1 | u8 | Switches: 0 open, 1 precharging, 2 connected |
| 2 | u8 | Fault: 0 none, 1 precharge timed out, 2 a cell couldn't supply the precharge, 3 temperature |
| 3 | u64 | Ticks since the start |
| 11, 15 | u32 | The voltage on the pack's side, and on the inverter's, in µV |
| 19, 23 | i32 | The current that's flowing, and the one that was requested, in mA |
| 27, 31 | u32 | The charge limit, and the discharge limit, in mA |
| 35, 43 | u64 | All that the string has been charged, and discharged, in µC |

For 0x02, a u8 count follows, and then 47 bytes for each cell:

| Offset | Type | Field |
|-|-|-|
| 0 | u8 | 1 if it's being bled |
| 1 | u32 | Voltage in µV |
| 5 | i32 | Temperature in thousandths of a °C |
| 9 | u32 | Capacity in mAh |
| 13 | u16 | Resistance in mΩ |
| 15, 23, 31, 39 | u64 | Its charge, its initial charge, all that was bled, and all that leaked, in µC |

## What's proved
These hold for any cells, requests and injected failures.
- The main switch closes only from a precharge, with the capacitor within 20 mV per cell of the string's resting voltage. Until then, the capacitor gains no more charge than the cells gave it.
- While connected, each limit is the lowest of the cells' own. A cell's own is the largest current that keeps it within its rating, its voltage bound, and full and empty, or 0 if none does. Both limits are 0 while the main switch is open.
- While connected, the current is the requested one held to those limits. While the switches are open, it's 0.
- No cell goes over 4.2 V. The inverter pulls none under 3 V, and a precharge none under 2.5 V. None is charged at or beyond 0 or 50 °C, and the string carries nothing if one is at or beyond −20 or 60 °C.
- For every cell, `charge = initial + charged − discharged − bled − leaked`, to the microcoulomb. Each tick moves exactly 10 ms of the current that was on show, and a cell leaks no faster than it was told to.
- A cell is bled only if it's at least 80% full and over half a percent fuller than another, and never during a discharge.
- Only the controller's request for current is accepted, nobody takes control until the switches have opened, and ending the controller's session opens them.

## What's only tested
- That a precharge does finish or time out, that balancing does level the cells, and that temperature opens the switches.
- The numbers in the model: the voltage curve, the ratings and their slopes, and the warming. The proofs take a cell's voltage, fullness and temperature as the model gives them.
- The bytes on the wire, the pace of time, that a closed or silent connection ends its session, and callers who act at once.

Arithmetic is checked for overflow at run time.
