Safe order
  1. radio 3.1 -> 4.0
  2. display 5.0 -> 5.1
  3. motor 1.4 -> 2.0
  4. heater 1.0 -> 1.1

Boot journal scheme: 92 bytes, with 17 one-byte marks to record progress
  46424a3103030001000000040000000000941100007077fc9f01050000000000
  05000100000028230000762856ed000100040000000200000000007017000008
  89d10c02010000000000010001000000dc0500002962830417a432cf

  last confirmed  to continue           to retreat
  nothing         try radio             restore radio
  radio           try display           restore display, radio
  display         try motor             restore motor, display, radio
  motor           try heater            restore heater, motor, display, radio
  heater          erase the old images  never
  The main board retreats if a trial fails, or is cut short 2 times.
  It also retreats if a confirmed board stops answering.

Power cuts when every trial passes, and the versions that wake up
     cuts  during               motor  display  heater  radio  main board  ends on  if cut again
     1-84  staging radio        1.4    5.0      1.0     3.1    is idle     all old  -
   85-244  staging display      1.4    5.0      1.0     3.1    is idle     all old  -
  245-352  staging motor        1.4    5.0      1.0     3.1    is idle     all old  -
  353-384  staging heater       1.4    5.0      1.0     3.1    is idle     all old  -
  385-400  opening the journal  1.4    5.0      1.0     3.1    is idle     all old  -
  401-413  trying radio         1.4    5.0      1.0     3.1    continues   all new  1,144 new, 156 old
  414-417  trying radio         1.4    5.0      1.0     4.0    continues   all new  336 new, 5 old
  418-430  trying display       1.4    5.0      1.0     4.0    continues   all new  923 new, 156 old
  431-434  trying display       1.4    5.1      1.0     4.0    continues   all new  268 new, 5 old
  435-447  trying motor         1.4    5.1      1.0     4.0    continues   all new  702 new, 156 old
  448-451  trying motor         2.0    5.1      1.0     4.0    continues   all new  200 new, 5 old
  452-464  trying heater        2.0    5.1      1.0     4.0    continues   all new  481 new, 156 old
  465-468  trying heater        2.0    5.1      1.1     4.0    continues   all new  132 new, 5 old
  469-476  erasing old radio    2.0    5.1      1.1     4.0    continues   all new  232 new
  477-484  erasing old display  2.0    5.1      1.1     4.0    continues   all new  168 new
  485-492  erasing old motor    2.0    5.1      1.1     4.0    continues   all new  104 new
  493-497  erasing old heater   2.0    5.1      1.1     4.0    continues   all new  40 new
  498-500  erasing old heater   2.0    5.1      1.1     4.0    is idle     all new  -

Failed trial boots
  failed trial boot            ends on  with power cuts too
  radio fails its self-test    all old  107 old
  radio trips the power        all old  157 old
  display fails its self-test  all old  1,047 old
  display trips the power      all old  1,242 old
  motor fails its self-test    all old  2,828 old
  motor trips the power        all old  3,168 old
  heater fails its self-test   all old  5,450 old
  heater trips the power       all old  5,935 old

With no cut and no failed trial, the boards end on all new.
Of 25,817 runs in all, 4,831 ended on the new images, 20,986 on the old, and 0 were unsafe.
