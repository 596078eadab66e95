Safe order
  1. heater 1.0 -> 1.1
  2. display 5.0 -> 5.1
  3. radio stays on 3.1
  4. motor 1.4 -> 2.0

Boot journal scheme: 92 bytes, with 17 one-byte marks to record progress
  46424a31020100000000000100010000000a000000c84aa86601050000000000
  05000100000014000000a9bdde08030300010000000000000000000000000000
  000000000100040000000200000000002c01000076f438184aa6c154

  last confirmed  to continue           to retreat
  nothing         try heater            restore heater
  heater          try display           restore display, heater
  display         try motor             restore motor, display, heater
  motor           erase the old images  never
  The main board retreats if a trial fails, or is cut short 2 times.
  It also retreats if a confirmed board stops answering.

Power cuts when every trial passes, and the versions that wake up
     cuts  during               motor  display  heater  radio  main board  ends on  if cut again
     1-12  staging heater       1.4    5.0      1.0     3.1    is idle     all old  -
    13-24  staging display      1.4    5.0      1.0     3.1    is idle     all old  -
    25-40  staging motor        1.4    5.0      1.0     3.1    is idle     all old  -
    41-56  opening the journal  1.4    5.0      1.0     3.1    is idle     all old  -
    57-69  trying heater        1.4    5.0      1.0     3.1    continues   all new  -
    70-73  trying heater        1.4    5.0      1.1     3.1    continues   all new  -
    74-86  trying display       1.4    5.0      1.1     3.1    continues   all new  -
    87-90  trying display       1.4    5.1      1.1     3.1    continues   all new  -
    91-94  passing over radio   1.4    5.1      1.1     3.1    continues   all new  -
   95-107  trying motor         1.4    5.1      1.1     3.1    continues   all new  -
  108-111  trying motor         2.0    5.1      1.1     3.1    continues   all new  -
  112-119  erasing old heater   2.0    5.1      1.1     3.1    continues   all new  -
  120-127  erasing old display  2.0    5.1      1.1     3.1    continues   all new  -
  128-131  passing over radio   2.0    5.1      1.1     3.1    continues   all new  -
  132-136  erasing old motor    2.0    5.1      1.1     3.1    continues   all new  -
  137-139  erasing old motor    2.0    5.1      1.1     3.1    is idle     all new  -

Failed trial boots
  failed trial boot            ends on  with power cuts too
  heater fails its self-test   all old  13 old
  heater trips the power       all old  18 old
  display fails its self-test  all old  42 old
  display trips the power      all old  47 old
  motor fails its self-test    all old  79 old
  motor trips the power        all old  84 old

With no cut and no failed trial, the boards end on all new.
Of 429 runs in all, 84 ended on the new images, 345 on the old, and 0 were unsafe.
