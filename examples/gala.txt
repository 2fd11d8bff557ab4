# DQ, DNF or DNS goes after a swimmer's times, and the rest of the line is the reason.
title   Otters winter gala
pool    25m
lengths 4
stroke  breaststroke
record  Ida Berg, 2019: 1:18.00

heat 1
swimmer Maya Okafor:   17.10 36.60 56.40   1:16.20 DQ one-handed touch
swimmer Zoë Lindqvist: DNS ill
swimmer Priya Nair:    17.80 37.70 57.60   1:17.50

heat 2
swimmer Tom Walsh:     16.90 36.10 56.90   DNF cramp
swimmer Hana Sato:     18.00 38.40 ?       1:19.85
swimmer Ben Carter:    DNF lost goggles
swimmer Elena Rossi:   18.40 39.20 1:00.30 1:21.64
