This stands in for the heater board's new firmware.
This stands in for the heater board's new firmware.
This stands in for the heater board's new firmware.
This stands in for the heater board's new firmware.
This stands in for the heater board's new firmware.
This stands in for the heater board's new firmware.
This stands in for the heater board's new firmware.
This stands in for the heater board's new firmware.
This stands in for the heater board's new firmware.
This stands in for the heater board's new firmware.
This stands in for the heater board's new firmware.
This stands in for the heater board's new firmware.
This stands in for the heater board's new firmware.
This stands in for the heater board's new firmware.
This stands in for the heater board's new firmware.
This stands in for the heater board's new firmware.
This stands in for the heater board's new firmware.
This stands in for the heater board's new firmware.
This stands in for the heater board's new firmware.
This stands in for the heater board's new firmware.
This stands in for the heater board's new firmware.
This stands in for the heater board's new firmware.
This stands in for the heater board's new firmware.
This stands in for the heater board's new firmware.
This stands in for the heater board's new firmware.
This stands in for the heater board's new firmware.
This stands in for the heater board's new firmware.
This stands in for the heater board's new firmware.
This stands in for the heater board's new f
