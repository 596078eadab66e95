5,000 on motor 1.4, display 4.0, heater 1.0, radio 3.1
  No safe order
    After the update, motor 2.0 can't talk to display 4.0.
900 on motor 1.4, display 5.0, heater 1.0, radio 3.1
  Safe order: heater, motor
  Of 267 runs in all, 67 ended on the new images, 200 on the old, and 0 were unsafe.
40 on motor 2.0, display 5.0, heater 1.1, radio 3.1
  Up to date
7 on motor 1.2, display 5.0, heater 1.0, radio 3.1
  No safe order
    motor 2.0 can't talk to heater 1.0, so heater has to go before motor.
    heater 1.1 can't talk to motor 1.2, so motor has to go before heater.
3 on motor 2.0, display 4.0, heater 1.1, radio 3.1
  No safe order
    Even before the update, motor 2.0 can't talk to display 4.0.
2 on motor 2.0, display 5.0, heater 1.0, radio 3.1
  No safe order
    Even before the update, motor 2.0 can't talk to heater 1.0.
Machines: 900 to update, 40 up to date, 5,012 with no safe order
