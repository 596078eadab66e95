Safe order
  1. motor 1.4 -> 2.0
  2. heater 1.0 -> 1.1
  3. radio 3.1 -> 4.0
  4. display 5.0 -> 5.1

Boot journal scheme: 92 bytes, with 17 one-byte marks to record progress
  46424a31000100040000000200000000002c01000076f4381802010000000000
  0100010000000a000000c84aa8660303000100000004000000000005000000ff
  9b71700105000000000005000100000014000000a9bdde088e322e61

  last confirmed  to continue           to retreat
  nothing         try motor             restore motor
  motor           try heater            restore heater, motor
  heater          try radio             restore radio, heater, motor
  radio           try display           restore display, radio, heater, motor
  display         erase the old images  never
  The main board retreats if a trial fails, or is cut short 2 times.
  It also retreats if a confirmed board stops answering.

Power cuts when every trial passes, and the versions that wake up
     cuts  during               motor  display  heater  radio  main board  ends on  if cut again
     1-16  staging motor        1.4    5.0      1.0     3.1    is idle     all old  -
    17-28  staging heater       1.4    5.0      1.0     3.1    is idle     all old  -
    29-40  staging radio        1.4    5.0      1.0     3.1    is idle     all old  -
    41-52  staging display      1.4    5.0      1.0     3.1    is idle     all old  -
    53-68  opening the journal  1.4    5.0      1.0     3.1    is idle     all old  -
    69-81  trying motor         1.4    5.0      1.0     3.1    continues   all new  -
    82-85  trying motor         2.0    5.0      1.0     3.1    continues   all new  -
    86-98  trying heater        2.0    5.0      1.0     3.1    continues   all new  -
   99-102  trying heater        2.0    5.0      1.1     3.1    continues   all new  -
  103-115  trying radio         2.0    5.0      1.1     3.1    continues   all new  -
  116-119  trying radio         2.0    5.0      1.1     4.0    continues   all new  -
  120-132  trying display       2.0    5.0      1.1     4.0    continues   all new  -
  133-136  trying display       2.0    5.1      1.1     4.0    continues   all new  -
  137-144  erasing old motor    2.0    5.1      1.1     4.0    continues   all new  -
  145-152  erasing old heater   2.0    5.1      1.1     4.0    continues   all new  -
  153-160  erasing old radio    2.0    5.1      1.1     4.0    continues   all new  -
  161-165  erasing old display  2.0    5.1      1.1     4.0    continues   all new  -
  166-168  erasing old display  2.0    5.1      1.1     4.0    is idle     all new  -

Failed trial boots
  failed trial boot            ends on  with power cuts too
  motor fails its self-test    all old  13 old
  motor trips the power        all old  18 old
  heater fails its self-test   all old  42 old
  heater trips the power       all old  47 old
  radio fails its self-test    all old  71 old
  radio trips the power        all old  76 old
  display fails its self-test  all old  100 old
  display trips the power      all old  105 old

With no cut and no failed trial, the boards end on all new.
Of 649 runs in all, 101 ended on the new images, 548 on the old, and 0 were unsafe.
