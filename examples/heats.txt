# Three heats, raced as one. Times run from the start, and ? is a missed wall.
title   Otters club championship
pool    25m
lengths 4
stroke  freestyle
record  Ida Berg, 2019: 1:01.20

heat 1
swimmer Maya Okafor:   14.62 31.05 48.10 1:05.02
swimmer Zoë Lindqvist: 13.71 30.02 ?     1:03.48

heat 2
swimmer Priya Nair:    14.40 30.85 47.42 1:03.48
swimmer Elena Rossi:   15.10 37.20 49.85 1:07.31

heat 3
swimmer Hana Sato:     13.95 29.70 45.48 1:00.84
swimmer Grace Adeyemi: 13.80 29.91 46.30 ?
