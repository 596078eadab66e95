1,200 on motor 1.4, display 5.0, heater 1.0, radio 3.1
  Safe order: heater, motor
  Of 267 runs in all, 67 ended on the new images, 200 on the old, and 0 were unsafe.
300 on motor 1.4, display 5.2, heater 1.1, radio 3.1
  Safe order: motor
  Of 115 runs in all, 50 ended on the new images, 65 on the old, and 0 were unsafe.
75 on motor 1.2, display 5.0, heater 0.9, radio 2.0
  Safe order: motor, heater
  Of 251 runs in all, 67 ended on the new images, 184 on the old, and 0 were unsafe.
40 on motor 2.0, display 5.0, heater 1.1, radio 3.1
  Up to date
Machines: 1,575 to update, 40 up to date, 0 with no safe order
