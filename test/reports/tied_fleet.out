4,999,999,995 on motor 1.4, display 5.0, heater 1.2, radio 3.1
  Safe order: heater
  Of 2,366 runs in all, 1,159 ended on the new images, 1,207 on the old, and 0 were unsafe.
5 on motor 1.9, display 5.0, heater 1.1, radio 9.0
  Up to date
5 on motor 1.9, display 5.0, heater 1.1, radio 10.0
  Up to date
5 on motor 1.10, display 5.0, heater 1.1, radio 3.1
  Up to date
Machines: 4,999,999,995 to update, 15 up to date, 0 with no safe order
