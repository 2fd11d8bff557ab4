# The watch keeps running through each change. A signed number is the takeover.
title   Otters relay night
pool    25m
lengths 8
legs    4
stroke  medley
record  Otters A, 2022: 16.10 33.20 50.00 1:09.90 1:24.00 1:40.80 1:54.00 2:09.10

heat 1
team Sharks
  swimmer Maya:        16.42 33.90
  swimmer Tom:   +0.34 51.10 1:11.25
  swimmer Priya: +0.28 1:25.60 ?
  swimmer Leo:   +0.41 1:56.02 2:10.95
team Rays
  swimmer Elena:       17.30 35.75
  swimmer Sam:   +0.62 ? 1:14.80
  swimmer Noor:  -0.08 1:28.70 1:45.42
  swimmer Ben:         1:58.90 2:14.36

heat 2
team Marlins
  swimmer Zoë:         16.95 34.88
  swimmer Arjun: +0.22 52.30 1:12.61
  swimmer Grace: +0.30 1:26.25 1:42.30
  swimmer Hana:  +0.18 1:54.85 2:09.10
