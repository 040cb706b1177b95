Replayed 5 events over 6,000 ms.
A showing qualifies if it stays above 50% visible for 1,000 ms.

winter-sale: 1 qualifying showing, 2,000 ms in all
  0 to 2,000 ms (2,000 ms)
  1 showing was too short: 4,000 to 4,600 ms (600 ms)
                          share     pixel-ms       for     at most
  visible                 45.0%  432,000,000
  covered by newsletter   25.0%  240,000,000  2,000 ms  120,000 px
  off screen              23.3%  224,000,000  1,400 ms  160,000 px
  covered by header        6.7%   64,000,000  3,100 ms   40,000 px
  total                  100.0%  960,000,000

boots: no qualifying showing
  1 showing was too short: 5,200 to 6,000 ms (800 ms)
                        share     pixel-ms       for     at most
  visible               13.3%   96,000,000
  off screen            83.3%  600,000,000  5,200 ms  120,000 px
  clipped by carousel    3.3%   24,000,000    600 ms   40,000 px
  total                100.0%  720,000,000
