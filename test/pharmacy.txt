Windows: 40 sampled, 32 used, 8 excluded
  a worker disappeared: 1
  a gap in the log: 7 (its two ends, a damaged line or a silence over 2s)
Measured load: 0.570 cores. The requests explain 100.0% of its variance.

kind              per second  ms each  95% interval   cores      95% interval
invoice                 10.0     40.0  40.0 to 40.0   0.400    0.400 to 0.400
basket + 2 stock        9.84     10.0  10.0 to 10.0  0.0984  0.0984 to 0.0984
(idle)                                               0.0500  0.0500 to 0.0500
search                  10.7     2.00  2.00 to 2.00  0.0214  0.0214 to 0.0214

* basket + 2 stock: these always come in this proportion, so the cost is for the whole set.
* Not measured, since no usable window has any: refund.
