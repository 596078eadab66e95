# How many machines run each combination. This file is read only with --fleet.
# count motor display heater radio
1200    1.4   5.0     1.0    3.1
300     1.4   5.0     1.0    4.0  # The radio was replaced.
40      2.0   5.1     1.1    4.0
