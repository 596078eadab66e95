Safe order
  1. motor stays on 1.4
  2. display stays on 5.0
  3. heater 1.0 -> 1.1
  4. radio stays on 3.1

Boot journal scheme: 92 bytes, with 17 one-byte marks to record progress
  46424a3100010004000000000000000000000000000000000001050000000000
  0000000000000000000000000000020100000000000100010000000a000000c8
  4aa8660303000100000000000000000000000000000000000d6d25f0

  last confirmed  to continue           to retreat
  nothing         try heater            restore heater
  heater          erase the old images  never
  The main board retreats if a trial fails, or is cut short 2 times.
  It also retreats if a confirmed board stops answering.

Power cuts when every trial passes, and the versions that wake up
  cut  during                motor  display  heater  radio  main board  ends on  if cut again  where
    1  staging heater        1.4    5.0      1.0     3.1    is idle     all old  -             before erasing sector 0 of heater's slot b
    2  staging heater        1.4    5.0      1.0     3.1    is idle     all old  -             erasing sector 0 of heater's slot b: first bits only
    3  staging heater        1.4    5.0      1.0     3.1    is idle     all old  -             erasing sector 0 of heater's slot b: last bits only
    4  staging heater        1.4    5.0      1.0     3.1    is idle     all old  -             erasing sector 0 of heater's slot b: scattered bits
    5  staging heater        1.4    5.0      1.0     3.1    is idle     all old  -             before programming at byte 256 of heater's slot b
    6  staging heater        1.4    5.0      1.0     3.1    is idle     all old  -             programming at byte 256 of heater's slot b: first bits only
    7  staging heater        1.4    5.0      1.0     3.1    is idle     all old  -             programming at byte 256 of heater's slot b: last bits only
    8  staging heater        1.4    5.0      1.0     3.1    is idle     all old  -             programming at byte 256 of heater's slot b: scattered bits
    9  staging heater        1.4    5.0      1.0     3.1    is idle     all old  -             before programming at byte 0 of heater's slot b
   10  staging heater        1.4    5.0      1.0     3.1    is idle     all old  -             programming at byte 0 of heater's slot b: first bits only
   11  staging heater        1.4    5.0      1.0     3.1    is idle     all old  -             programming at byte 0 of heater's slot b: last bits only
   12  staging heater        1.4    5.0      1.0     3.1    is idle     all old  -             programming at byte 0 of heater's slot b: scattered bits
   13  opening the journal   1.4    5.0      1.0     3.1    is idle     all old  -             before erasing sector 0 of the journal
   14  opening the journal   1.4    5.0      1.0     3.1    is idle     all old  -             erasing sector 0 of the journal: first bits only
   15  opening the journal   1.4    5.0      1.0     3.1    is idle     all old  -             erasing sector 0 of the journal: last bits only
   16  opening the journal   1.4    5.0      1.0     3.1    is idle     all old  -             erasing sector 0 of the journal: scattered bits
   17  opening the journal   1.4    5.0      1.0     3.1    is idle     all old  -             before erasing sector 1 of the journal
   18  opening the journal   1.4    5.0      1.0     3.1    is idle     all old  -             erasing sector 1 of the journal: first bits only
   19  opening the journal   1.4    5.0      1.0     3.1    is idle     all old  -             erasing sector 1 of the journal: last bits only
   20  opening the journal   1.4    5.0      1.0     3.1    is idle     all old  -             erasing sector 1 of the journal: scattered bits
   21  opening the journal   1.4    5.0      1.0     3.1    is idle     all old  -             before programming at byte 0 of the journal
   22  opening the journal   1.4    5.0      1.0     3.1    is idle     all old  -             programming at byte 0 of the journal: first bits only
   23  opening the journal   1.4    5.0      1.0     3.1    is idle     all old  -             programming at byte 0 of the journal: last bits only
   24  opening the journal   1.4    5.0      1.0     3.1    is idle     all old  -             programming at byte 0 of the journal: scattered bits
   25  opening the journal   1.4    5.0      1.0     3.1    is idle     all old  -             before programming at byte 92 of the journal
   26  opening the journal   1.4    5.0      1.0     3.1    is idle     all old  -             programming at byte 92 of the journal: first bits only
   27  opening the journal   1.4    5.0      1.0     3.1    is idle     all old  -             programming at byte 92 of the journal: last bits only
   28  opening the journal   1.4    5.0      1.0     3.1    is idle     all old  -             programming at byte 92 of the journal: scattered bits
   29  passing over motor    1.4    5.0      1.0     3.1    continues   all new  -             before programming at byte 4098 of the journal
   30  passing over motor    1.4    5.0      1.0     3.1    continues   all new  -             programming at byte 4098 of the journal: first bits only
   31  passing over motor    1.4    5.0      1.0     3.1    continues   all new  -             programming at byte 4098 of the journal: last bits only
   32  passing over motor    1.4    5.0      1.0     3.1    continues   all new  -             programming at byte 4098 of the journal: scattered bits
   33  passing over display  1.4    5.0      1.0     3.1    continues   all new  -             before programming at byte 4101 of the journal
   34  passing over display  1.4    5.0      1.0     3.1    continues   all new  -             programming at byte 4101 of the journal: first bits only
   35  passing over display  1.4    5.0      1.0     3.1    continues   all new  -             programming at byte 4101 of the journal: last bits only
   36  passing over display  1.4    5.0      1.0     3.1    continues   all new  -             programming at byte 4101 of the journal: scattered bits
   37  trying heater         1.4    5.0      1.0     3.1    continues   all new  -             before programming at byte 4102 of the journal
   38  trying heater         1.4    5.0      1.0     3.1    continues   all new  -             programming at byte 4102 of the journal: first bits only
   39  trying heater         1.4    5.0      1.0     3.1    continues   all new  -             programming at byte 4102 of the journal: last bits only
   40  trying heater         1.4    5.0      1.0     3.1    continues   all new  -             programming at byte 4102 of the journal: scattered bits
   41  trying heater         1.4    5.0      1.0     3.1    continues   all new  -             in heater's trial boot
   42  trying heater         1.4    5.0      1.0     3.1    continues   all new  -             before erasing sector 0 of heater's selector
   43  trying heater         1.4    5.0      1.0     3.1    continues   all new  -             erasing sector 0 of heater's selector: first bits only
   44  trying heater         1.4    5.0      1.0     3.1    continues   all new  -             erasing sector 0 of heater's selector: last bits only
   45  trying heater         1.4    5.0      1.0     3.1    continues   all new  -             erasing sector 0 of heater's selector: scattered bits
   46  trying heater         1.4    5.0      1.0     3.1    continues   all new  -             before programming at byte 0 of heater's selector
   47  trying heater         1.4    5.0      1.0     3.1    continues   all new  -             programming at byte 0 of heater's selector: first bits only
   48  trying heater         1.4    5.0      1.0     3.1    continues   all new  -             programming at byte 0 of heater's selector: last bits only
   49  trying heater         1.4    5.0      1.0     3.1    continues   all new  -             programming at byte 0 of heater's selector: scattered bits
   50  trying heater         1.4    5.0      1.1     3.1    continues   all new  -             before programming at byte 4104 of the journal
   51  trying heater         1.4    5.0      1.1     3.1    continues   all new  -             programming at byte 4104 of the journal: first bits only
   52  trying heater         1.4    5.0      1.1     3.1    continues   all new  -             programming at byte 4104 of the journal: last bits only
   53  trying heater         1.4    5.0      1.1     3.1    continues   all new  -             programming at byte 4104 of the journal: scattered bits
   54  passing over radio    1.4    5.0      1.1     3.1    continues   all new  -             before programming at byte 4107 of the journal
   55  passing over radio    1.4    5.0      1.1     3.1    continues   all new  -             programming at byte 4107 of the journal: first bits only
   56  passing over radio    1.4    5.0      1.1     3.1    continues   all new  -             programming at byte 4107 of the journal: last bits only
   57  passing over radio    1.4    5.0      1.1     3.1    continues   all new  -             programming at byte 4107 of the journal: scattered bits
   58  passing over motor    1.4    5.0      1.1     3.1    continues   all new  -             before programming at byte 4109 of the journal
   59  passing over motor    1.4    5.0      1.1     3.1    continues   all new  -             programming at byte 4109 of the journal: first bits only
   60  passing over motor    1.4    5.0      1.1     3.1    continues   all new  -             programming at byte 4109 of the journal: last bits only
   61  passing over motor    1.4    5.0      1.1     3.1    continues   all new  -             programming at byte 4109 of the journal: scattered bits
   62  passing over display  1.4    5.0      1.1     3.1    continues   all new  -             before programming at byte 4110 of the journal
   63  passing over display  1.4    5.0      1.1     3.1    continues   all new  -             programming at byte 4110 of the journal: first bits only
   64  passing over display  1.4    5.0      1.1     3.1    continues   all new  -             programming at byte 4110 of the journal: last bits only
   65  passing over display  1.4    5.0      1.1     3.1    continues   all new  -             programming at byte 4110 of the journal: scattered bits
   66  erasing old heater    1.4    5.0      1.1     3.1    continues   all new  -             before erasing sector 0 of heater's slot a
   67  erasing old heater    1.4    5.0      1.1     3.1    continues   all new  -             erasing sector 0 of heater's slot a: first bits only
   68  erasing old heater    1.4    5.0      1.1     3.1    continues   all new  -             erasing sector 0 of heater's slot a: last bits only
   69  erasing old heater    1.4    5.0      1.1     3.1    continues   all new  -             erasing sector 0 of heater's slot a: scattered bits
   70  erasing old heater    1.4    5.0      1.1     3.1    continues   all new  -             before programming at byte 4111 of the journal
   71  erasing old heater    1.4    5.0      1.1     3.1    continues   all new  -             programming at byte 4111 of the journal: first bits only
   72  erasing old heater    1.4    5.0      1.1     3.1    continues   all new  -             programming at byte 4111 of the journal: last bits only
   73  erasing old heater    1.4    5.0      1.1     3.1    continues   all new  -             programming at byte 4111 of the journal: scattered bits
   74  passing over radio    1.4    5.0      1.1     3.1    continues   all new  -             before programming at byte 4112 of the journal
   75  passing over radio    1.4    5.0      1.1     3.1    is idle     all new  -             programming at byte 4112 of the journal: first bits only
   76  passing over radio    1.4    5.0      1.1     3.1    is idle     all new  -             programming at byte 4112 of the journal: last bits only
   77  passing over radio    1.4    5.0      1.1     3.1    is idle     all new  -             programming at byte 4112 of the journal: scattered bits

Power cuts when heater fails its self-test, and the versions that wake up
  cut  during                motor  display  heater  radio  main board  ends on  if cut again  where
    1  passing over motor    1.4    5.0      1.0     3.1    continues   all old  -             before programming at byte 4098 of the journal
    2  passing over motor    1.4    5.0      1.0     3.1    continues   all old  -             programming at byte 4098 of the journal: first bits only
    3  passing over motor    1.4    5.0      1.0     3.1    continues   all old  -             programming at byte 4098 of the journal: last bits only
    4  passing over motor    1.4    5.0      1.0     3.1    continues   all old  -             programming at byte 4098 of the journal: scattered bits
    5  passing over display  1.4    5.0      1.0     3.1    continues   all old  -             before programming at byte 4101 of the journal
    6  passing over display  1.4    5.0      1.0     3.1    continues   all old  -             programming at byte 4101 of the journal: first bits only
    7  passing over display  1.4    5.0      1.0     3.1    continues   all old  -             programming at byte 4101 of the journal: last bits only
    8  passing over display  1.4    5.0      1.0     3.1    continues   all old  -             programming at byte 4101 of the journal: scattered bits
    9  trying heater         1.4    5.0      1.0     3.1    continues   all old  -             before programming at byte 4102 of the journal
   10  trying heater         1.4    5.0      1.0     3.1    continues   all old  -             programming at byte 4102 of the journal: first bits only
   11  trying heater         1.4    5.0      1.0     3.1    continues   all old  -             programming at byte 4102 of the journal: last bits only
   12  trying heater         1.4    5.0      1.0     3.1    continues   all old  -             programming at byte 4102 of the journal: scattered bits
   13  trying heater         1.4    5.0      1.0     3.1    continues   all old  -             in heater's trial boot
   14  trying heater         1.4    5.0      1.0     3.1    continues   all old  -             before programming at byte 4108 of the journal
   15  trying heater         1.4    5.0      1.0     3.1    retreats    all old  -             programming at byte 4108 of the journal: first bits only
   16  trying heater         1.4    5.0      1.0     3.1    retreats    all old  -             programming at byte 4108 of the journal: last bits only
   17  trying heater         1.4    5.0      1.0     3.1    retreats    all old  -             programming at byte 4108 of the journal: scattered bits
   18  restoring heater      1.4    5.0      1.0     3.1    retreats    all old  -             before programming at byte 4109 of the journal
   19  restoring heater      1.4    5.0      1.0     3.1    retreats    all old  -             programming at byte 4109 of the journal: first bits only
   20  restoring heater      1.4    5.0      1.0     3.1    retreats    all old  -             programming at byte 4109 of the journal: last bits only
   21  restoring heater      1.4    5.0      1.0     3.1    retreats    all old  -             programming at byte 4109 of the journal: scattered bits
   22  passing over display  1.4    5.0      1.0     3.1    retreats    all old  -             before programming at byte 4110 of the journal
   23  passing over display  1.4    5.0      1.0     3.1    retreats    all old  -             programming at byte 4110 of the journal: first bits only
   24  passing over display  1.4    5.0      1.0     3.1    retreats    all old  -             programming at byte 4110 of the journal: last bits only
   25  passing over display  1.4    5.0      1.0     3.1    retreats    all old  -             programming at byte 4110 of the journal: scattered bits
   26  passing over motor    1.4    5.0      1.0     3.1    retreats    all old  -             before programming at byte 4111 of the journal
   27  passing over motor    1.4    5.0      1.0     3.1    is idle     all old  -             programming at byte 4111 of the journal: first bits only
   28  passing over motor    1.4    5.0      1.0     3.1    is idle     all old  -             programming at byte 4111 of the journal: last bits only
   29  passing over motor    1.4    5.0      1.0     3.1    is idle     all old  -             programming at byte 4111 of the journal: scattered bits

Power cuts when heater trips the power, and the versions that wake up
  cut  during                motor  display  heater  radio  main board  ends on  if cut again  where
    1  passing over motor    1.4    5.0      1.0     3.1    continues   all old  -             before programming at byte 4098 of the journal
    2  passing over motor    1.4    5.0      1.0     3.1    continues   all old  -             programming at byte 4098 of the journal: first bits only
    3  passing over motor    1.4    5.0      1.0     3.1    continues   all old  -             programming at byte 4098 of the journal: last bits only
    4  passing over motor    1.4    5.0      1.0     3.1    continues   all old  -             programming at byte 4098 of the journal: scattered bits
    5  passing over display  1.4    5.0      1.0     3.1    continues   all old  -             before programming at byte 4101 of the journal
    6  passing over display  1.4    5.0      1.0     3.1    continues   all old  -             programming at byte 4101 of the journal: first bits only
    7  passing over display  1.4    5.0      1.0     3.1    continues   all old  -             programming at byte 4101 of the journal: last bits only
    8  passing over display  1.4    5.0      1.0     3.1    continues   all old  -             programming at byte 4101 of the journal: scattered bits
    9  trying heater         1.4    5.0      1.0     3.1    continues   all old  -             before programming at byte 4102 of the journal
   10  trying heater         1.4    5.0      1.0     3.1    continues   all old  -             programming at byte 4102 of the journal: first bits only
   11  trying heater         1.4    5.0      1.0     3.1    continues   all old  -             programming at byte 4102 of the journal: last bits only
   12  trying heater         1.4    5.0      1.0     3.1    continues   all old  -             programming at byte 4102 of the journal: scattered bits
   13  trying heater         1.4    5.0      1.0     3.1    continues   all old  -             in heater's trial boot
   14  trying heater         1.4    5.0      1.0     3.1    continues   all old  -             before programming at byte 4103 of the journal
   15  trying heater         1.4    5.0      1.0     3.1    retreats    all old  -             programming at byte 4103 of the journal: first bits only
   16  trying heater         1.4    5.0      1.0     3.1    retreats    all old  -             programming at byte 4103 of the journal: last bits only
   17  trying heater         1.4    5.0      1.0     3.1    retreats    all old  -             programming at byte 4103 of the journal: scattered bits
   18  trying heater         1.4    5.0      1.0     3.1    retreats    all old  -             in heater's trial boot
   19  giving up             1.4    5.0      1.0     3.1    retreats    all old  -             before programming at byte 4108 of the journal
   20  giving up             1.4    5.0      1.0     3.1    retreats    all old  -             programming at byte 4108 of the journal: first bits only
   21  giving up             1.4    5.0      1.0     3.1    retreats    all old  -             programming at byte 4108 of the journal: last bits only
   22  giving up             1.4    5.0      1.0     3.1    retreats    all old  -             programming at byte 4108 of the journal: scattered bits
   23  restoring heater      1.4    5.0      1.0     3.1    retreats    all old  -             before programming at byte 4109 of the journal
   24  restoring heater      1.4    5.0      1.0     3.1    retreats    all old  -             programming at byte 4109 of the journal: first bits only
   25  restoring heater      1.4    5.0      1.0     3.1    retreats    all old  -             programming at byte 4109 of the journal: last bits only
   26  restoring heater      1.4    5.0      1.0     3.1    retreats    all old  -             programming at byte 4109 of the journal: scattered bits
   27  passing over display  1.4    5.0      1.0     3.1    retreats    all old  -             before programming at byte 4110 of the journal
   28  passing over display  1.4    5.0      1.0     3.1    retreats    all old  -             programming at byte 4110 of the journal: first bits only
   29  passing over display  1.4    5.0      1.0     3.1    retreats    all old  -             programming at byte 4110 of the journal: last bits only
   30  passing over display  1.4    5.0      1.0     3.1    retreats    all old  -             programming at byte 4110 of the journal: scattered bits
   31  passing over motor    1.4    5.0      1.0     3.1    retreats    all old  -             before programming at byte 4111 of the journal
   32  passing over motor    1.4    5.0      1.0     3.1    is idle     all old  -             programming at byte 4111 of the journal: first bits only
   33  passing over motor    1.4    5.0      1.0     3.1    is idle     all old  -             programming at byte 4111 of the journal: last bits only
   34  passing over motor    1.4    5.0      1.0     3.1    is idle     all old  -             programming at byte 4111 of the journal: scattered bits

Failed trial boots
  failed trial boot           ends on  with power cuts too
  heater fails its self-test  all old  29 old
  heater trips the power      all old  34 old

With no cut and no failed trial, the boards end on all new.
Of 143 runs in all, 50 ended on the new images, 93 on the old, and 0 were unsafe.
