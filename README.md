# Battery Pack Manager

A TCP server that simulates a battery pack of unequal cells, for inverter firmware to talk to.
