# The old versions work together, and so do the new ones, but no board can go first.
board motor   1.4 -> 2.0 motor.bin
board display 5.0 -> 5.1 display.bin
board heater  1.0 -> 1.1 heater.bin
board radio   3.1

talk motor 1.4 display *
talk motor 2.0 display 5.1

talk display 5.0 heater *
talk display 5.1 heater 1.1

talk heater 1.0 motor *
talk heater 1.1 motor 2.0

talk radio * motor *
talk radio * display *
talk radio * heater *
