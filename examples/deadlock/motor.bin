This stands in for the motor board's new firmware.
