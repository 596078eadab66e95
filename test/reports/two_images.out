Safe order
  1. display stays on 5.0
  2. heater 1.0 -> 1.1
  3. motor 1.4 -> 2.0
  4. radio stays on 3.1

Boot journal scheme: 92 bytes, with 17 one-byte marks to record progress
  46424a3101050000000000000000000000000000000000000002010000000000
  010001000000010f0000a5ceb147000100040000000200000000000a000000d0
  c9eb740303000100000000000000000000000000000000009507232f

  last confirmed  to continue           to retreat
  nothing         try heater            restore heater
  heater          try motor             restore motor, heater
  motor           erase the old images  never
  The main board retreats if a trial fails, or is cut short 2 times.
  It also retreats if a confirmed board stops answering.

Power cuts when every trial passes, and the versions that wake up
     cuts  during                motor  display  heater  radio  main board  ends on  if cut again
     1-76  staging heater        1.4    5.0      1.0     3.1    is idle     all old  -
    77-88  staging motor         1.4    5.0      1.0     3.1    is idle     all old  -
   89-104  opening the journal   1.4    5.0      1.0     3.1    is idle     all old  -
  105-108  passing over display  1.4    5.0      1.0     3.1    continues   all new  -
  109-121  trying heater         1.4    5.0      1.0     3.1    continues   all new  -
  122-125  trying heater         1.4    5.0      1.1     3.1    continues   all new  -
  126-138  trying motor          1.4    5.0      1.1     3.1    continues   all new  -
  139-142  trying motor          2.0    5.0      1.1     3.1    continues   all new  -
  143-146  passing over radio    2.0    5.0      1.1     3.1    continues   all new  -
  147-150  passing over display  2.0    5.0      1.1     3.1    continues   all new  -
  151-158  erasing old heater    2.0    5.0      1.1     3.1    continues   all new  -
  159-166  erasing old motor     2.0    5.0      1.1     3.1    continues   all new  -
      167  passing over radio    2.0    5.0      1.1     3.1    continues   all new  -
  168-170  passing over radio    2.0    5.0      1.1     3.1    is idle     all new  -

Failed trial boots
  failed trial boot           ends on  with power cuts too
  heater fails its self-test  all old  21 old
  heater trips the power      all old  26 old
  motor fails its self-test   all old  50 old
  motor trips the power       all old  55 old

With no cut and no failed trial, the boards end on all new.
Of 327 runs in all, 67 ended on the new images, 260 on the old, and 0 were unsafe.
