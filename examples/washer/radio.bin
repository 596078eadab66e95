This stands in for the radio board's new firmware.
This stands in for the radio board's new firmware.
This stands in for the radio board's new firmware.
This stands in for the radio board's new firmware.
This stands in for the radio board's new firmware.
This stands in for the radio board's new firmware.
This stands in for the radio board's new firmware.
This stands in for the radio board's new firmware.
This stands in for the radio board's new firmware.
This stands in for the radio board's new firmware.
This stands in for the radio board's new firmware.
This stands in for the radio board's new firmware.
This stands in for the radio board's new firmware.
This stands in for the radio board's new firmware.
This stands in for the radio board's new firmware.
This stands in for the radio board's new firmware.
This stands in for the radio board's new firmware.
This stands in for the radio board's new firmware.
This stands in for the radio board's new firmware.
This stands in for the radio board's new firmware.
This stands in for the radio board's new firmware.
This stands in for the radio board's new firmware.
This stands in for the radio board's new firmware.
This stands in for the radio board's new firmware.
This stands in for the radio board's new firmware.
This stands in for the radio board's new firmware.
This stands in for the radio board's new firmware.
This stands in for the radio board's new firmware.
This stands in for the radio board's new firmware.
This stands in for the radio board's new firmware.
This stands in for the radio board's new firmware.
This stands in for the radio board's new firmware.
This stands in for the radio board's new firmware.
This stands in for the radio board's new firmware.
This stands in for the radio board's new firmware.
This stands in for the radio board's new firmware.
This stands in for the radio board's new firmware.
This stands in for the radio board's new firmware.
This stands in for the radio board's new firmware.
This stands in for the radio board's new firmware.
This stands in for the radio board's new firmware.
This stands in for the radio board's new firmware.
This stands in for the radio board's new firmware.
This stands in for the radio board's new firmware.
This stands in for the radio board's new firmware.
This stands in for the radio board's new firmware.
This stands in for the radio board's new firmware.
This stands in for the radio board's new firmware.
This stands in for the radio board's new firmware.
This stands in for the radio board's new firmware.
This stands in for the radio board's new firmware.
This stands in for the radio board's new firmware.
This stands in for the radio board's new firmware.
This stands in for the radio board's new firmware.
This stands in for the radio board's new firmware.
This stands in for the radio board's new firmware.
This stands in for the radio board's new firmware.
This stands in for the radio board's new firmware.
This stands in for the radio board's new firmware.
This stands in for the radio board's new firmware.
This stands in for the radio board's new firmware.
This stands in for the radio board's new firmware.
This stands in for the radio board's new firmware.
This stands in for the radio board's new firmware.
This stands in for the radio board's new firmware.
This stands in for the radio board's new firmware.
This stands in for the radio board's new firmware.
This stands in for the radio board's new firmware.
This stands in for the radio board's new firmware.
This stands in for the radio board's new firmware.
This stands in for the radio board's new firmware.
This stands in for the radio board's new firmware.
This stands in for the radio board's new firmware.
This stands in for the radio board's new firmware.
This stands in for the radio board's new firmware.
This stands in for the radio board's new firmware.
This stands in for the radio board's new firmware.
This stands in for the radio board's new firmware.
This stands in for the radio board's new firmware.
This stands in for the radio board's new firmware.
This stands in for the radio board's new firmware.
This stands in for the radio board's new firmware.
This stands in for the radio board's new firmware.
This stands in for the radio board's new firmware.
This stands in for the radio board's new firmware.
This stands in for the radio board's new firmware.
This stands in for the radio board's new firmware.
This stands in for the radio board's new firmware.
This stands
