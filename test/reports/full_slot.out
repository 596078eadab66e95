Safe order
  1. motor stays on 1.4
  2. display stays on 5.0
  3. heater 1.0 -> 1.1
  4. radio stays on 3.1

Boot journal scheme: 92 bytes, with 17 one-byte marks to record progress
  46424a3100010004000000000000000000000000000000000001050000000000
  000000000000000000000000000002010000000000010001000000000f0000a0
  aa6b0c03030001000000000000000000000000000000000082fa928e

  last confirmed  to continue           to retreat
  nothing         try heater            restore heater
  heater          erase the old images  never
  The main board retreats if a trial fails, or is cut short 2 times.
  It also retreats if a confirmed board stops answering.

Power cuts when every trial passes, and the versions that wake up
     cuts  during                motor  display  heater  radio  main board  ends on  if cut again
     1-68  staging heater        1.4    5.0      1.0     3.1    is idle     all old  -
    69-84  opening the journal   1.4    5.0      1.0     3.1    is idle     all old  -
    85-88  passing over motor    1.4    5.0      1.0     3.1    continues   all new  -
    89-92  passing over display  1.4    5.0      1.0     3.1    continues   all new  -
   93-105  trying heater         1.4    5.0      1.0     3.1    continues   all new  -
  106-109  trying heater         1.4    5.0      1.1     3.1    continues   all new  -
  110-113  passing over radio    1.4    5.0      1.1     3.1    continues   all new  -
  114-117  passing over motor    1.4    5.0      1.1     3.1    continues   all new  -
  118-121  passing over display  1.4    5.0      1.1     3.1    continues   all new  -
  122-129  erasing old heater    1.4    5.0      1.1     3.1    continues   all new  -
      130  passing over radio    1.4    5.0      1.1     3.1    continues   all new  -
  131-133  passing over radio    1.4    5.0      1.1     3.1    is idle     all new  -

Failed trial boots
  failed trial boot           ends on  with power cuts too
  heater fails its self-test  all old  29 old
  heater trips the power      all old  34 old

With no cut and no failed trial, the boards end on all new.
Of 199 runs in all, 50 ended on the new images, 149 on the old, and 0 were unsafe.
