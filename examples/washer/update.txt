# What each board runs now, and the image that it's to get.
board motor   1.4 -> 2.0 motor.bin
board display 5.0 -> 5.1 display.bin
board heater  1.0 -> 1.1 heater.bin
board radio   3.1 -> 4.0 radio.bin

# The new motor needs the new display, which still understands the old motor.
talk motor 1.4 display 5.0
talk motor 1.4 display 5.1
talk motor 2.0 display 5.1

# The new heater needs the new motor.
talk heater 1.0 motor *
talk heater 1.1 motor 2.0

# The new display needs the new radio.
talk display 5.0 radio *
talk display 5.1 radio 4.0

# These boards never talk to each other, so any versions will do.
talk motor * radio *
talk heater * display *
talk heater * radio *
