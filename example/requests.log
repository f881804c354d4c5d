# A made-up pharmacy. A search costs 5 ms, a basket 30, its stock check 10, and an invoice 150.
search 1799353198.045 1799353198.050
search 1799353198.122 1799353198.127
basket 1799353198.104 1799353198.137
stock 1799353198.137 1799353198.147
search 1799353198.286 1799353198.291
search 1799353198.288 1799353198.294
search 1799353198.338 1799353198.343
basket 1799353198.578 1799353198.607
stock 1799353198.607 1799353198.618
basket 1799353198.750 1799353198.780
stock 1799353198.780 1799353198.790
basket 1799353198.935 1799353198.964
stock 1799353198.964 1799353198.975
search 1799353199.244 1799353199.249
search 1799353199.546 1799353199.551
search 1799353199.716 1799353199.721
search 1799353199.884 1799353199.889
search 1799353200.007 1799353200.013
invoice 1799353199.869 1799353200.022
search 1799353200.193 1799353200.197
basket 1799353200.239 1799353200.270
stock 1799353200.270 1799353200.281
basket 1799353200.325 1799353200.357
stock 1799353200.357 1799353200.367
search 1799353200.429 1799353200.435
search 1799353200.489 1799353200.494
basket 1799353200.538 1799353200.568
stock 1799353200.568 1799353200.579
invoice 1799353200.610 1799353200.774
search 1799353200.824 1799353200.829
basket 1799353200.868 1799353200.900
stock 1799353200.900 1799353200.909
search 1799353201.035 1799353201.040
search 1799353201.244 1799353201.249
search 1799353201.328 1799353201.333
search 1799353201.426 1799353201.431
invoice 1799353201.414 1799353201.556
invoice 1799353201.565 1799353201.711
search 1799353201.777 1799353201.782
search 1799353201.802 1799353201.806
basket 1799353201.785 1799353201.813
stock 1799353201.813 1799353201.823
basket 1799353202.173 1799353202.205
stock 1799353202.205 1799353202.216
search 1799353202.363 1799353202.368
search 1799353202.527 1799353202.532
search 1799353202.645 1799353202.650
search 1799353202.717 1799353202.722
basket 1799353202.758 1799353202.789
stock 1799353202.789 1799353202.799
search 1799353202.863 1799353202.869
invoice 1799353202.877 1799353203.023
search 1799353203.054 1799353203.060
search 1799353203.378 1799353203.383
search 1799353203.563 1799353203.568
search 1799353203.892 1799353203.897
basket 1799353204.117 1799353204.145
stock 1799353204.145 1799353204.155
search 1799353204.283 1799353204.288
search 1799353204.492 1799353204.497
search 1799353204.789 1799353204.794
search 1799353204.845 1799353204.849
basket 1799353204.851 1799353204.880
stock 1799353204.880 1799353204.889
basket 1799353205.006 1799353205.037
stock 1799353205.037 1799353205.046
search 1799353205.165 1799353205.171
search 1799353205.181 1799353205.186
search 1799353205.269 1799353205.273
search 1799353205.327 1799353205.332
search 1799353205.670 1799353205.675
search 1799353205.829 1799353205.834
search 1799353206.040 1799353206.045
basket 1799353206.189 1799353206.219
stock 1799353206.219 1799353206.230
search 1799353206.395 1799353206.401
search 1799353206.512 1799353206.518
search 1799353206.574 1799353206.579
search 1799353206.727 1799353206.731
search 1799353206.764 1799353206.768
search 1799353206.921 1799353206.925
search 1799353206.928 1799353206.933
search 1799353206.991 1799353206.996
invoice 1799353207.076 1799353207.231
search 1799353207.369 1799353207.374
search 1799353207.472 1799353207.477
search 1799353207.644 1799353207.649
search 1799353207.780 1799353207.786
basket 1799353207.758 1799353207.789
stock 1799353207.789 1799353207.799
basket 1799353207.795 1799353207.825
stock 1799353207.825 1799353207.836
invoice 1799353207.952 1799353208.107
search 1799353208.251 1799353208.256
search 1799353208.345 1799353208.350
search 1799353208.390 1799353208.395
search 1799353209.025 1799353209.030
search 1799353209.157 1799353209.162
search 1799353209.247 1799353209.252
search 1799353209.250 1799353209.255
invoice 1799353209.267 1799353209.421
search 1799353209.417 1799353209.421
search 1799353209.581 1799353209.586
search 1799353209.771 1799353209.776
basket 1799353209.911 1799353209.939
stock 1799353209.939 1799353209.949
search 1799353209.975 1799353209.981
search 1799353209.979 1799353209.984
search 1799353210.167 1799353210.173
search 1799353210.215 1799353210.220
search 1799353210.365 1799353210.370
invoice 1799353210.244 1799353210.394
search 1799353210.440 1799353210.445
search 1799353210.517 1799353210.522
search 1799353210.577 1799353210.582
search 1799353210.823 1799353210.828
search 1799353210.964 1799353210.969
search 1799353211.026 1799353211.030
search 1799353211.297 1799353211.302
search 1799353211.332 1799353211.336
invoice 1799353211.209 1799353211.369
search 1799353211.531 1799353211.536
search 1799353211.596 1799353211.601
invoice 1799353211.513 1799353211.672
search 1799353211.895 1799353211.900
invoice 1799353212.020 1799353212.180
search 1799353212.217 1799353212.222
invoice 1799353212.128 1799353212.277
search 1799353212.286 1799353212.291
search 1799353212.646 1799353212.651
search 1799353212.688 1799353212.693
search 1799353212.814 1799353212.819
search 1799353213.088 1799353213.093
invoice 1799353212.963 1799353213.120
search 1799353213.122 1799353213.127
basket 1799353213.191 1799353213.223
stock 1799353213.223 1799353213.233
search 1799353213.396 1799353213.401
invoice 1799353213.286 1799353213.429
invoice 1799353213.490 1799353213.642
search 1799353213.670 1799353213.675
search 1799353213.693 1799353213.698
search 1799353213.956 1799353213.961
search 1799353214.027 1799353214.032
search 1799353214.118 1799353214.123
basket 1799353214.309 1799353214.337
stock 1799353214.337 1799353214.347
search 1799353214.540 1799353214.545
search 1799353214.541 1799353214.546
invoice 1799353214.718 1799353214.853
search 1799353214.894 1799353214.900
search 1799353214.989 1799353214.995
invoice 1799353214.998 1799353215.139
basket 1799353215.229 1799353215.260
stock 1799353215.260 1799353215.269
basket 1799353215.352 1799353215.383
stock 1799353215.383 1799353215.393
search 1799353215.426 1799353215.431
basket 1799353215.476 1799353215.503
stock 1799353215.503 1799353215.512
search 1799353215.654 1799353215.660
search 1799353215.836 1799353215.841
search 1799353215.892 1799353215.897
search 1799353215.935 1799353215.940
search 1799353216.083 1799353216.088
search 1799353216.360 1799353216.365
search 1799353216.750 1799353216.756
basket 1799353216.757 1799353216.787
stock 1799353216.787 1799353216.797
search 1799353217.179 1799353217.185
search 1799353217.563 1799353217.568
search 1799353217.565 1799353217.570
search 1799353217.596 1799353217.601
search 1799353217.778 1799353217.783
search 1799353217.867 1799353217.872
search 1799353218.024 1799353218.029
search 1799353218.073 1799353218.078
search 1799353218.181 1799353218.186
search 1799353218.253 1799353218.258
search 1799353218.381 1799353218.386
search 1799353218.412 1799353218.417
search 1799353218.837 1799353218.842
search 1799353219.126 1799353219.130
search 1799353219.291 1799353219.296
search 1799353219.299 1799353219.304
search 1799353219.352 1799353219.357
search 1799353219.443 1799353219.448
invoice 1799353219.500 1799353219.649
search 1799353219.693 1799353219.697
search 1799353219.702 1799353219.707
search 1799353219.725 1799353219.729
search 1799353220.337 1799353220.343
search 1799353220.352 1799353220.357
search 1799353220.416 1799353220.420
search 1799353220.488 1799353220.493
search 1799353220.635 1799353220.640
search 1799353220.670 1799353220.675
search 1799353220.692 1799353220.697
invoice 1799353220.691 1799353220.835
search 1799353220.902 1799353220.907
search 1799353220.916 1799353220.921
search 1799353220.994 1799353220.999
basket 1799353221.024 1799353221.055
stock 1799353221.055 1799353221.064
search 1799353221.248 1799353221.253
search 1799353221.517 1799353221.523
search 1799353221.612 1799353221.616
search 1799353221.726 1799353221.731
search 1799353221.817 1799353221.822
search 1799353221.920 1799353221.925
search 1799353222.048 1799353222.053
basket 1799353222.030 1799353222.057
search 1799353222.060 1799353222.065
stock 1799353222.057 1799353222.067
search 1799353222.153 1799353222.158
invoice 1799353222.231 1799353222.390
search 1799353222.612 1799353222.617
search 1799353222.992 1799353222.997
search 1799353223.043 1799353223.048
basket 1799353223.030 1799353223.058
stock 1799353223.058 1799353223.067
search 1799353223.065 1799353223.070
search 1799353223.246 1799353223.251
search 1799353223.508 1799353223.513
basket 1799353223.638 1799353223.667
stock 1799353223.667 1799353223.678
search 1799353223.728 1799353223.733
search 1799353223.746 1799353223.752
search 1799353223.747 1799353223.752
basket 1799353223.728 1799353223.759
stock 1799353223.759 1799353223.769
invoice 1799353223.820 1799353223.955
search 1799353223.995 1799353224.000
search 1799353224.011 1799353224.016
search 1799353224.365 1799353224.370
search 1799353224.369 1799353224.375
search 1799353224.391 1799353224.396
search 1799353224.578 1799353224.583
invoice 1799353224.647 1799353224.796
invoice 1799353224.712 1799353224.871
search 1799353225.085 1799353225.090
basket 1799353225.092 1799353225.121
stock 1799353225.121 1799353225.132
search 1799353225.352 1799353225.357
invoice 1799353225.260 1799353225.404
basket 1799353225.421 1799353225.450
stock 1799353225.450 1799353225.459
search 1799353225.595 1799353225.600
search 1799353225.805 1799353225.809
search 1799353226.035 1799353226.040
search 1799353226.046 1799353226.050
search 1799353226.184 1799353226.189
search 1799353226.230 1799353226.235
search 1799353226.278 1799353226.283
search 1799353226.511 1799353226.516
search 1799353226.588 1799353226.593
search 1799353226.660 1799353226.665
search 1799353226.674 1799353226.679
basket 1799353226.763 1799353226.792
stock 1799353226.792 1799353226.802
invoice 1799353226.663 1799353226.815
basket 1799353227.211 1799353227.239
stock 1799353227.239 1799353227.248
search 1799353227.276 1799353227.281
search 1799353227.506 1799353227.510
search 1799353227.701 1799353227.707
invoice 1799353227.643 1799353227.803
search 1799353227.888 1799353227.893
basket 1799353227.920 1799353227.950
stock 1799353227.950 1799353227.961
search 1799353227.998 1799353228.003
basket 1799353228.206 1799353228.233
stock 1799353228.233 1799353228.242
search 1799353228.378 1799353228.382
search 1799353228.395 1799353228.400
basket 1799353228.551 1799353228.579
stock 1799353228.579 1799353228.589
search 1799353228.809 1799353228.814
invoice 1799353228.688 1799353228.833
basket 1799353228.808 1799353228.839
stock 1799353228.839 1799353228.849
search 1799353228.906 1799353228.911
invoice 1799353228.783 1799353228.934
search 1799353228.941 1799353228.945
search 1799353228.978 1799353228.983
search 1799353229.041 1799353229.045
search 1799353229.236 1799353229.242
search 1799353229.295 1799353229.300
search 1799353229.384 1799353229.389
search 1799353229.530 1799353229.535
search 1799353229.571 1799353229.576
invoice 1799353229.428 1799353229.579
search 1799353229.680 1799353229.685
search 1799353229.711 1799353229.716
basket 1799353229.712 1799353229.744
stock 1799353229.744 1799353229.754
search 1799353229.776 1799353229.781
search 1799353229.802 1799353229.807
search 1799353229.911 1799353229.916
search 1799353230.016 1799353230.021
invoice 1799353230.038 1799353230.173
basket 1799353230.176 1799353230.205
stock 1799353230.205 1799353230.214
invoice 1799353230.093 1799353230.233
search 1799353230.303 1799353230.308
invoice 1799353230.234 1799353230.394
search 1799353230.413 1799353230.418
search 1799353230.737 1799353230.741
search 1799353230.957 1799353230.962
search 1799353231.062 1799353231.067
search 1799353231.107 1799353231.112
search 1799353231.294 1799353231.300
basket 1799353231.494 1799353231.524
stock 1799353231.524 1799353231.533
invoice 1799353231.476 1799353231.618
search 1799353231.615 1799353231.619
search 1799353231.650 1799353231.654
search 1799353231.684 1799353231.689
search 1799353232.010 1799353232.016
search 1799353232.059 1799353232.065
search 1799353232.122 1799353232.127
search 1799353232.340 1799353232.344
search 1799353232.356 1799353232.361
search 1799353232.413 1799353232.418
search 1799353232.558 1799353232.563
search 1799353232.559 1799353232.564
search 1799353232.655 1799353232.660
search 1799353232.694 1799353232.699
search 1799353233.212 1799353233.217
search 1799353233.343 1799353233.348
invoice 1799353233.247 1799353233.402
search 1799353233.397 1799353233.402
search 1799353233.416 1799353233.422
invoice 1799353233.339 1799353233.496
basket 1799353233.671 1799353233.701
stock 1799353233.701 1799353233.712
search 1799353233.816 1799353233.820
invoice 1799353233.710 1799353233.875
invoice 1799353233.929 1799353234.072
basket 1799353234.152 1799353234.180
stock 1799353234.180 1799353234.191
search 1799353234.288 1799353234.293
basket 1799353234.305 1799353234.335
stock 1799353234.335 1799353234.346
basket 1799353234.414 1799353234.444
stock 1799353234.444 1799353234.454
invoice 1799353234.338 1799353234.499
search 1799353234.535 1799353234.540
search 1799353234.593 1799353234.598
basket 1799353234.651 1799353234.684
basket 1799353234.661 1799353234.691
stock 1799353234.684 1799353234.693
stock 1799353234.691 1799353234.700
search 1799353234.770 1799353234.775
search 1799353234.821 1799353234.827
search 1799353235.364 1799353235.369
search 1799353235.492 1799353235.496
search 1799353235.605 1799353235.610
basket 1799353235.688 1799353235.720
stock 1799353235.720 1799353235.731
basket 1799353235.729 1799353235.760
stock 1799353235.760 1799353235.770
search 1799353235.816 1799353235.821
search 1799353235.955 1799353235.960
search 1799353236.128 1799353236.133
search 1799353236.161 1799353236.167
basket 1799353236.262 1799353236.291
stock 1799353236.291 1799353236.301
search 1799353236.339 1799353236.343
basket 1799353236.381 1799353236.412
stock 1799353236.412 1799353236.421
search 1799353236.786 1799353236.791
search 1799353236.854 1799353236.859
invoice 1799353236.777 1799353236.929
search 1799353237.005 1799353237.010
invoice 1799353237.007 1799353237.155
search 1799353237.179 1799353237.184
search 1799353237.241 1799353237.246
search 1799353237.253 1799353237.258
search 1799353237.487 1799353237.492
search 1799353237.712 1799353237.716
search 1799353237.763 1799353237.768
search 1799353238.106 1799353238.111
search 1799353238.224 1799353238.228
search 1799353238.468 1799353238.473
search 1799353238.535 1799353238.540
search 1799353238.665 1799353238.670
search 1799353238.738 1799353238.743
search 1799353238.757 1799353238.762
search 1799353238.775 1799353238.780
invoice 1799353238.737 1799353238.873
search 1799353239.027 1799353239.032
search 1799353239.061 1799353239.065
search 1799353239.150 1799353239.156
basket 1799353239.156 1799353239.183
stock 1799353239.183 1799353239.194
basket 1799353239.333 1799353239.360
stock 1799353239.360 1799353239.371
search 1799353239.432 1799353239.438
search 1799353239.582 1799353239.586
search 1799353239.666 1799353239.671
search 1799353239.791 1799353239.797
search 1799353239.829 1799353239.834
basket 1799353239.963 1799353239.995
stock 1799353239.995 1799353240.005
search 1799353240.083 1799353240.087
search 1799353240.354 1799353240.359
basket 1799353240.793 1799353240.821
stock 1799353240.821 1799353240.831
search 1799353240.851 1799353240.856
search 1799353240.985 1799353240.990
search 1799353241.152 1799353241.158
search 1799353241.345 1799353241.350
basket 1799353241.392 1799353241.425
stock 1799353241.425 1799353241.434
basket 1799353241.451 1799353241.482
stock 1799353241.482 1799353241.493
search 1799353241.673 1799353241.678
search 1799353241.826 1799353241.832
search 1799353241.827 1799353241.832
basket 1799353241.907 1799353241.938
stock 1799353241.938 1799353241.949
search 1799353242.008 1799353242.013
search 1799353242.131 1799353242.136
search 1799353242.167 1799353242.172
search 1799353242.173 1799353242.178
basket 1799353242.320 1799353242.350
search 1799353242.346 1799353242.351
stock 1799353242.350 1799353242.360
basket 1799353242.345 1799353242.374
stock 1799353242.374 1799353242.384
search 1799353242.485 1799353242.491
invoice 1799353242.362 1799353242.522
basket 1799353242.594 1799353242.623
stock 1799353242.623 1799353242.633
search 1799353242.856 1799353242.861
basket 1799353242.962 1799353242.993
stock 1799353242.993 1799353243.004
search 1799353243.118 1799353243.124
search 1799353243.127 1799353243.132
search 1799353243.171 1799353243.176
search 1799353243.300 1799353243.306
search 1799353243.365 1799353243.371
search 1799353243.563 1799353243.568
search 1799353243.889 1799353243.894
search 1799353244.325 1799353244.330
search 1799353244.549 1799353244.554
search 1799353244.823 1799353244.829
search 1799353245.153 1799353245.158
search 1799353245.388 1799353245.393
search 1799353245.408 1799353245.412
search 1799353245.421 1799353245.426
search 1799353245.450 1799353245.455
basket 1799353245.581 1799353245.611
stock 1799353245.611 1799353245.620
search 1799353245.651 1799353245.656
search 1799353245.742 1799353245.747
search 1799353245.803 1799353245.808
basket 1799353245.924 1799353245.951
stock 1799353245.951 1799353245.960
search 1799353246.038 1799353246.043
search 1799353246.072 1799353246.077
search 1799353246.284 1799353246.288
invoice 1799353246.196 1799353246.352
search 1799353246.361 1799353246.366
search 1799353246.512 1799353246.517
search 1799353246.513 1799353246.517
basket 1799353246.656 1799353246.686
stock 1799353246.686 1799353246.696
search 1799353246.767 1799353246.772
basket 1799353246.823 1799353246.850
stock 1799353246.850 1799353246.859
search 1799353246.870 1799353246.875
search 1799353246.909 1799353246.914
search 1799353246.995 1799353247.000
search 1799353247.000 1799353247.005
search 1799353247.031 1799353247.036
search 1799353247.041 1799353247.046
search 1799353247.140 1799353247.145
search 1799353247.343 1799353247.347
basket 1799353247.402 1799353247.431
search 1799353247.429 1799353247.434
search 1799353247.433 1799353247.439
stock 1799353247.431 1799353247.442
search 1799353247.474 1799353247.479
search 1799353247.582 1799353247.586
invoice 1799353247.569 1799353247.733
search 1799353247.744 1799353247.749
search 1799353247.766 1799353247.771
search 1799353247.983 1799353247.988
basket 1799353248.096 1799353248.125
stock 1799353248.125 1799353248.135
invoice 1799353248.013 1799353248.157
basket 1799353248.130 1799353248.161
stock 1799353248.161 1799353248.172
search 1799353248.241 1799353248.246
invoice 1799353248.200 1799353248.341
basket 1799353248.507 1799353248.538
stock 1799353248.538 1799353248.547
search 1799353248.692 1799353248.696
basket 1799353248.713 1799353248.741
search 1799353248.739 1799353248.744
stock 1799353248.741 1799353248.751
search 1799353249.020 1799353249.026
search 1799353249.091 1799353249.095
search 1799353249.282 1799353249.287
search 1799353249.432 1799353249.436
search 1799353249.437 1799353249.441
search 1799353249.468 1799353249.472
search 1799353249.477 1799353249.482
basket 1799353249.489 1799353249.520
stock 1799353249.520 1799353249.530
basket 1799353249.580 1799353249.612
stock 1799353249.612 1799353249.622
search 1799353249.861 1799353249.866
basket 1799353249.977 1799353250.007
stock 1799353250.007 1799353250.016
basket 1799353250.163 1799353250.192
stock 1799353250.192 1799353250.202
search 1799353250.469 1799353250.474
invoice 1799353250.489 1799353250.627
search 1799353250.740 1799353250.745
search 1799353251.209 1799353251.214
basket 1799353251.209 1799353251.242
stock 1799353251.242 1799353251.251
search 1799353251.270 1799353251.275
search 1799353251.758 1799353251.762
search 1799353251.816 1799353251.821
search 1799353251.836 1799353251.841
search 1799353251.904 1799353251.909
search 1799353252.343 1799353252.348
search 1799353252.568 1799353252.573
invoice 1799353252.436 1799353252.583
search 1799353252.869 1799353252.874
basket 1799353253.056 1799353253.088
stock 1799353253.088 1799353253.099
search 1799353253.297 1799353253.302
search 1799353253.386 1799353253.391
search 1799353253.638 1799353253.643
search 1799353253.691 1799353253.695
search 1799353253.903 1799353253.908
search 1799353254.110 1799353254.115
search 1799353254.221 1799353254.226
search 1799353254.428 1799353254.432
search 1799353254.533 1799353254.538
search 1799353254.721 1799353254.726
search 1799353254.766 1799353254.772
search 1799353254.938 1799353254.943
search 1799353255.281 1799353255.286
invoice 1799353255.437 1799353255.595
search 1799353255.659 1799353255.665
search 1799353255.727 1799353255.732
search 1799353255.740 1799353255.744
search 1799353256.259 1799353256.264
basket 1799353256.296 1799353256.324
stock 1799353256.324 1799353256.334
search 1799353256.399 1799353256.404
search 1799353256.413 1799353256.418
search 1799353256.459 1799353256.464
search 1799353256.487 1799353256.492
search 1799353256.634 1799353256.638
search 1799353256.677 1799353256.683
search 1799353256.719 1799353256.724
search 1799353256.809 1799353256.815
search 1799353256.964 1799353256.969
search 1799353257.091 1799353257.096
search 1799353257.124 1799353257.129
invoice 1799353257.095 1799353257.256
invoice 1799353257.158 1799353257.300
search 1799353257.415 1799353257.420
search 1799353257.419 1799353257.425
search 1799353257.456 1799353257.462
search 1799353257.471 1799353257.476
search 1799353257.513 1799353257.518
search 1799353257.672 1799353257.678
search 1799353257.911 1799353257.917
invoice 1799353257.814 1799353257.962
search 1799353257.982 1799353257.987
search 1799353258.080 1799353258.085
basket 1799353258.210 1799353258.237
stock 1799353258.237 1799353258.248
search 1799353258.381 1799353258.386
search 1799353258.662 1799353258.667
search 1799353258.791 1799353258.796
search 1799353259.008 1799353259.013
search 1799353259.079 1799353259.084
search 1799353259.091 1799353259.096
search 1799353259.313 1799353259.318
search 1799353259.487 1799353259.492
search 1799353259.527 1799353259.532
invoice 1799353259.400 1799353259.561
search 1799353260.437 1799353260.442
search 1799353260.531 1799353260.536
search 1799353260.572 1799353260.577
basket 1799353260.658 1799353260.686
stock 1799353260.686 1799353260.697
search 1799353261.017 1799353261.023
search 1799353261.364 1799353261.369
invoice 1799353261.324 1799353261.487
search 1799353261.522 1799353261.527
search 1799353261.649 1799353261.654
search 1799353262.142 1799353262.148
search 1799353262.640 1799353262.645
basket 1799353262.631 1799353262.660
stock 1799353262.660 1799353262.670
basket 1799353262.833 1799353262.865
stock 1799353262.865 1799353262.875
search 1799353262.888 1799353262.893
invoice 1799353263.025 1799353263.171
basket 1799353263.149 1799353263.179
stock 1799353263.179 1799353263.190
basket 1799353263.393 1799353263.421
stock 1799353263.421 1799353263.431
basket 1799353263.711 1799353263.740
stock 1799353263.740 1799353263.751
search 1799353263.874 1799353263.879
search 1799353263.931 1799353263.937
search 1799353263.965 1799353263.970
basket 1799353263.987 1799353264.015
stock 1799353264.015 1799353264.025
search 1799353264.179 1799353264.184
invoice 1799353264.038 1799353264.195
basket 1799353264.220 1799353264.248
stock 1799353264.248 1799353264.259
search 1799353264.301 1799353264.306
search 1799353264.308 1799353264.313
search 1799353264.362 1799353264.367
search 1799353264.432 1799353264.437
basket 1799353264.437 1799353264.469
stock 1799353264.469 1799353264.479
search 1799353264.661 1799353264.666
search 1799353264.679 1799353264.684
basket 1799353264.738 1799353264.766
search 1799353264.767 1799353264.772
stock 1799353264.766 1799353264.777
search 1799353264.795 1799353264.800
search 1799353264.996 1799353265.002
basket 1799353265.423 1799353265.452
stock 1799353265.452 1799353265.462
search 1799353265.645 1799353265.651
search 1799353265.723 1799353265.728
basket 1799353265.718 1799353265.750
stock 1799353265.750 1799353265.760
search 1799353265.785 1799353265.790
search 1799353265.910 1799353265.915
search 1799353265.984 1799353265.989
search 1799353266.040 1799353266.045
search 1799353266.403 1799353266.408
search 1799353266.462 1799353266.467
invoice 1799353266.448 1799353266.594
search 1799353266.736 1799353266.740
search 1799353266.759 1799353266.764
search 1799353266.887 1799353266.892
search 1799353266.896 1799353266.900
basket 1799353266.883 1799353266.915
stock 1799353266.915 1799353266.924
search 1799353267.141 1799353267.146
basket 1799353267.123 1799353267.151
stock 1799353267.151 1799353267.161
invoice 1799353267.075 1799353267.228
invoice 1799353267.445 1799353267.600
invoice 1799353267.445 1799353267.607
search 1799353267.787 1799353267.792
search 1799353268.433 1799353268.437
search 1799353268.467 1799353268.471
invoice 1799353268.395 1799353268.536
search 1799353268.561 1799353268.566
search 1799353268.570 1799353268.575
search 1799353268.586 1799353268.591
search 1799353268.634 1799353268.639
search 1799353268.724 1799353268.729
search 1799353268.731 1799353268.736
search 1799353268.896 1799353268.901
search 1799353269.302 1799353269.307
search 1799353269.349 1799353269.354
search 1799353269.586 1799353269.591
search 1799353269.705 1799353269.710
invoice 1799353269.601 1799353269.751
search 1799353269.838 1799353269.843
search 1799353269.869 1799353269.874
basket 1799353270.003 1799353270.035
stock 1799353270.035 1799353270.046
search 1799353270.041 1799353270.046
search 1799353270.435 1799353270.440
search 1799353270.618 1799353270.623
basket 1799353270.683 1799353270.711
stock 1799353270.711 1799353270.721
basket 1799353270.731 1799353270.764
stock 1799353270.764 1799353270.773
search 1799353270.898 1799353270.903
search 1799353270.987 1799353270.992
search 1799353271.019 1799353271.023
basket 1799353271.015 1799353271.047
stock 1799353271.047 1799353271.057
search 1799353271.210 1799353271.216
search 1799353271.342 1799353271.347
search 1799353271.415 1799353271.420
search 1799353271.685 1799353271.690
search 1799353272.219 1799353272.224
search 1799353272.282 1799353272.287
search 1799353272.370 1799353272.376
search 1799353272.663 1799353272.669
search 1799353272.821 1799353272.826
search 1799353272.964 1799353272.969
search 1799353273.075 1799353273.080
basket 1799353273.147 1799353273.176
stock 1799353273.176 1799353273.186
basket 1799353273.241 1799353273.273
stock 1799353273.273 1799353273.283
search 1799353273.281 1799353273.287
search 1799353273.299 1799353273.304
search 1799353273.377 1799353273.382
basket 1799353273.593 1799353273.624
stock 1799353273.624 1799353273.635
search 1799353273.753 1799353273.759
basket 1799353273.834 1799353273.862
stock 1799353273.862 1799353273.872
basket 1799353273.855 1799353273.887
stock 1799353273.887 1799353273.897
search 1799353273.925 1799353273.930
basket 1799353274.010 1799353274.039
stock 1799353274.039 1799353274.048
search 1799353274.348 1799353274.352
basket 1799353274.327 1799353274.357
stock 1799353274.357 1799353274.367
search 1799353274.428 1799353274.434
invoice 1799353274.277 1799353274.439
search 1799353274.492 1799353274.496
basket 1799353274.666 1799353274.695
stock 1799353274.695 1799353274.705
search 1799353274.991 1799353274.996
search 1799353275.054 1799353275.059
search 1799353275.109 1799353275.114
search 1799353275.157 1799353275.163
search 1799353275.171 1799353275.176
search 1799353275.208 1799353275.213
search 1799353275.333 1799353275.338
search 1799353275.637 1799353275.642
invoice 1799353275.539 1799353275.700
search 1799353275.920 1799353275.925
basket 1799353275.923 1799353275.953
stock 1799353275.953 1799353275.963
search 1799353275.976 1799353275.981
search 1799353275.988 1799353275.992
search 1799353276.097 1799353276.102
search 1799353276.229 1799353276.234
search 1799353276.274 1799353276.279
search 1799353276.300 1799353276.305
search 1799353276.333 1799353276.338
basket 1799353276.472 1799353276.500
stock 1799353276.500 1799353276.509
search 1799353276.520 1799353276.525
search 1799353276.545 1799353276.550
search 1799353276.783 1799353276.787
search 1799353276.818 1799353276.823
search 1799353277.164 1799353277.169
search 1799353277.704 1799353277.709
search 1799353277.784 1799353277.789
search 1799353277.866 1799353277.872
search 1799353277.921 1799353277.926
search 1799353277.948 1799353277.952
search 1799353278.020 1799353278.025
search 1799353278.033 1799353278.038
basket 1799353278.040 1799353278.070
stock 1799353278.070 1799353278.080
search 1799353278.500 1799353278.506
basket 1799353278.644 1799353278.676
stock 1799353278.676 1799353278.686
invoice 1799353278.613 1799353278.753
basket 1799353279.018 1799353279.048
stock 1799353279.048 1799353279.057
search 1799353279.152 1799353279.156
search 1799353279.225 1799353279.230
search 1799353279.335 1799353279.340
search 1799353279.398 1799353279.402
search 1799353279.468 1799353279.474
basket 1799353279.674 1799353279.704
stock 1799353279.704 1799353279.714
search 1799353279.722 1799353279.727
search 1799353279.826 1799353279.831
search 1799353279.924 1799353279.929
basket 1799353280.175 1799353280.205
stock 1799353280.205 1799353280.215
search 1799353280.222 1799353280.227
search 1799353280.372 1799353280.378
basket 1799353280.347 1799353280.379
stock 1799353280.379 1799353280.389
search 1799353280.687 1799353280.691
search 1799353281.238 1799353281.243
search 1799353281.269 1799353281.273
invoice 1799353281.122 1799353281.282
search 1799353281.306 1799353281.311
search 1799353281.945 1799353281.950
basket 1799353282.024 1799353282.052
stock 1799353282.052 1799353282.062
search 1799353282.289 1799353282.293
search 1799353282.291 1799353282.297
basket 1799353282.275 1799353282.303
stock 1799353282.303 1799353282.313
search 1799353282.555 1799353282.560
search 1799353282.747 1799353282.752
search 1799353282.989 1799353282.994
search 1799353283.119 1799353283.124
search 1799353283.145 1799353283.150
search 1799353283.210 1799353283.215
search 1799353283.288 1799353283.293
search 1799353283.362 1799353283.367
basket 1799353283.797 1799353283.829
stock 1799353283.829 1799353283.840
search 1799353284.019 1799353284.024
search 1799353284.349 1799353284.354
search 1799353284.405 1799353284.411
search 1799353284.458 1799353284.462
search 1799353284.573 1799353284.579
search 1799353284.643 1799353284.648
search 1799353284.698 1799353284.704
search 1799353284.799 1799353284.804
search 1799353284.925 1799353284.930
search 1799353285.643 1799353285.648
search 1799353285.740 1799353285.745
search 1799353285.752 1799353285.757
search 1799353286.065 1799353286.071
search 1799353286.076 1799353286.081
search 1799353286.156 1799353286.162
search 1799353286.232 1799353286.237
search 1799353286.365 1799353286.370
search 1799353286.459 1799353286.464
search 1799353286.666 1799353286.671
search 1799353286.726 1799353286.731
search 1799353286.811 1799353286.816
search 1799353286.986 1799353286.992
basket 1799353287.045 1799353287.072
stock 1799353287.072 1799353287.082
search 1799353287.133 1799353287.137
basket 1799353287.139 1799353287.171
search 1799353287.174 1799353287.179
stock 1799353287.171 1799353287.180
search 1799353287.333 1799353287.338
search 1799353287.347 1799353287.352
search 1799353287.403 1799353287.407
search 1799353287.532 1799353287.537
search 1799353287.659 1799353287.664
search 1799353287.953 1799353287.958
invoice 1799353287.826 1799353287.984
basket 1799353288.275 1799353288.307
stock 1799353288.307 1799353288.318
search 1799353288.360 1799353288.365
search 1799353288.551 1799353288.556
invoice 1799353288.537 1799353288.678
search 1799353288.904 1799353288.909
search 1799353289.012 1799353289.017
search 1799353289.068 1799353289.073
basket 1799353289.216 1799353289.248
stock 1799353289.248 1799353289.258
basket 1799353289.286 1799353289.319
stock 1799353289.319 1799353289.328
search 1799353289.357 1799353289.363
search 1799353289.372 1799353289.377
basket 1799353289.361 1799353289.393
stock 1799353289.393 1799353289.403
search 1799353289.444 1799353289.449
search 1799353289.742 1799353289.747
search 1799353289.796 1799353289.800
search 1799353289.915 1799353289.920
search 1799353290.080 1799353290.085
search 1799353290.176 1799353290.180
invoice 1799353290.049 1799353290.190
basket 1799353290.266 1799353290.293
stock 1799353290.293 1799353290.302
search 1799353290.820 1799353290.826
search 1799353290.835 1799353290.840
search 1799353291.068 1799353291.074
search 1799353291.080 1799353291.084
search 1799353291.189 1799353291.194
basket 1799353291.314 1799353291.341
stock 1799353291.341 1799353291.351
search 1799353291.563 1799353291.569
search 1799353291.631 1799353291.635
search 1799353291.776 1799353291.782
search 1799353291.814 1799353291.819
search 1799353291.829 1799353291.834
search 1799353291.834 1799353291.839
search 1799353291.957 1799353291.962
search 1799353291.972 1799353291.977
search 1799353292.078 1799353292.083
search 1799353292.207 1799353292.212
invoice 1799353292.071 1799353292.224
search 1799353292.877 1799353292.882
search 1799353293.002 1799353293.007
search 1799353293.061 1799353293.067
search 1799353293.085 1799353293.090
search 1799353293.246 1799353293.251
search 1799353293.490 1799353293.496
basket 1799353293.624 1799353293.653
stock 1799353293.653 1799353293.663
search 1799353293.815 1799353293.820
search 1799353293.853 1799353293.858
search 1799353293.948 1799353293.952
search 1799353293.984 1799353293.989
search 1799353294.024 1799353294.029
search 1799353294.487 1799353294.491
invoice 1799353294.568 1799353294.713
basket 1799353294.759 1799353294.790
stock 1799353294.790 1799353294.801
search 1799353294.895 1799353294.900
search 1799353294.934 1799353294.939
search 1799353294.941 1799353294.946
search 1799353295.022 1799353295.027
invoice 1799353295.083 1799353295.245
search 1799353295.320 1799353295.325
search 1799353295.405 1799353295.410
search 1799353295.438 1799353295.443
search 1799353295.489 1799353295.494
search 1799353295.558 1799353295.563
search 1799353295.600 1799353295.605
search 1799353295.738 1799353295.743
basket 1799353295.758 1799353295.785
stock 1799353295.785 1799353295.794
search 1799353295.939 1799353295.944
search 1799353296.124 1799353296.129
search 1799353296.156 1799353296.162
search 1799353296.240 1799353296.245
search 1799353296.392 1799353296.397
basket 1799353296.398 1799353296.431
stock 1799353296.431 1799353296.441
search 1799353296.489 1799353296.494
search 1799353296.746 1799353296.752
invoice 1799353296.635 1799353296.781
search 1799353296.859 1799353296.864
search 1799353296.911 1799353296.916
search 1799353297.104 1799353297.108
basket 1799353297.135 1799353297.163
stock 1799353297.163 1799353297.173
search 1799353297.387 1799353297.393
search 1799353297.458 1799353297.463
search 1799353297.568 1799353297.573
basket 1799353297.626 1799353297.656
stock 1799353297.656 1799353297.666
basket 1799353297.748 1799353297.779
search 1799353297.778 1799353297.783
stock 1799353297.779 1799353297.790
invoice 1799353297.810 1799353297.958
search 1799353297.998 1799353298.003
search 1799353298.017 1799353298.022
search 1799353298.334 1799353298.339
search 1799353298.463 1799353298.469
search 1799353298.562 1799353298.567
search 1799353298.708 1799353298.713
search 1799353298.745 1799353298.750
search 1799353298.984 1799353298.989
search 1799353299.044 1799353299.050
search 1799353299.404 1799353299.409
basket 1799353299.384 1799353299.413
stock 1799353299.413 1799353299.422
invoice 1799353299.281 1799353299.432
basket 1799353299.534 1799353299.567
stock 1799353299.567 1799353299.576
invoice 1799353299.762 1799353299.926
basket 1799353299.946 1799353299.976
stock 1799353299.976 1799353299.986
search 1799353300.147 1799353300.153
basket 1799353300.265 1799353300.294
stock 1799353300.294 1799353300.304
search 1799353300.377 1799353300.382
search 1799353300.379 1799353300.384
search 1799353300.600 1799353300.605
search 1799353300.709 1799353300.714
search 1799353300.757 1799353300.762
search 1799353300.895 1799353300.900
search 1799353300.914 1799353300.919
search 1799353300.978 1799353300.983
search 1799353301.010 1799353301.015
search 1799353301.046 1799353301.051
search 1799353301.189 1799353301.194
search 1799353301.199 1799353301.204
search 1799353301.236 1799353301.241
search 1799353301.267 1799353301.271
search 1799353301.395 1799353301.401
basket 1799353301.514 1799353301.543
stock 1799353301.543 1799353301.552
search 1799353301.733 1799353301.738
search 1799353301.818 1799353301.822
search 1799353301.872 1799353301.877
