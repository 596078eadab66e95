This stands in for the heater board's new firmware.
