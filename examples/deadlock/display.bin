This stands in for the display board's new firmware.
