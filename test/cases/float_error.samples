1.0
-0.4
1.076
-0.7409999999999999
0.554
0.34799999999999986
0.9969999999999999
-0.2879999999999998
1.1829999999999998
-1.0459999999999998
-0.17700000000000005
0.6420000000000003
0.36899999999999994
1.0019999999999998
-0.2939999999999996
1.1800000000000002
-1.0360000000000003
-0.1499999999999999
0.6579999999999999
0.35000000000000053
1.0259999999999998
-0.3699999999999999
1.1170000000000004
-0.8559999999999999
0.3089999999999997
0.6100000000000001
0.5720000000000001
0.725
0.43500000000000005
0.952
-0.1379999999999999
1.259
-1.2600000000000002
-0.8449999999999998
-0.377
0.548
0.46699999999999986
0.859
0.1060000000000001
1.242
-1.1280000000000001
-0.40900000000000003
0.4269999999999998
0.6219999999999999
0.5869999999999997
0.7049999999999996
0.4810000000000003
0.8879999999999999
0.040000000000000036
1.2640000000000002
-1.226
-0.7239999999999998
-0.10199999999999987
0.7679999999999998
0.14300000000000024
1.202
-0.9789999999999999
0.018999999999999684
0.706
0.3080000000000003
1.0790000000000002
-0.5369999999999999
0.9199999999999999
-0.3460000000000001
1.1079999999999997
-0.8230000000000004
0.383
0.5470000000000006
0.6960000000000002
0.486
0.8780000000000001
0.06699999999999995
1.2570000000000001
-1.1920000000000002
-0.6140000000000003
0.11499999999999977
0.7969999999999997
0.14500000000000002
1.2100000000000004
-1.0060000000000002
-0.05500000000000016
0.694
0.30900000000000016
1.0740000000000007
-0.5219999999999998
0.94
-0.39400000000000013
1.064
-0.7050000000000001
0.6239999999999997
0.2430000000000001
1.105
-0.6359999999999999
0.7649999999999997
-0.009999999999999787
1.229
-1.1189999999999998
-0.38400000000000034
0.45799999999999974
0.5910000000000002
0.6480000000000001
0.589
0.7080000000000002
0.47399999999999975
0.8979999999999997
0.01399999999999979
1.2690000000000001
-1.2509999999999994
-0.809
-0.2909999999999999
0.6389999999999998
0.3410000000000002
1.029
-0.3799999999999999
1.1059999999999999
-0.8280000000000001
0.3720000000000008
0.558
0.6759999999999999
0.5279999999999996
0.8130000000000001
0.23300000000000004
1.1679999999999997
-0.8399999999999999
0.36200000000000004
0.5639999999999998
0.6630000000000003
0.554
0.7690000000000001
0.33899999999999997
1.0700000000000003
-0.5019999999999998
0.9689999999999999
-0.46499999999999986
0.988
-0.507
0.937
-0.3810000000000002
1.0780000000000003
-0.7409999999999997
0.5549999999999999
0.34700000000000003
0.9980000000000002
-0.29000000000000004
1.182
-1.042
-0.1639999999999997
0.65
0.36
1.014
-0.331
1.1509999999999998
-0.9530000000000001
0.07400000000000073
0.7060000000000001
0.3240000000000003
1.065
-0.49200000000000005
0.9810000000000001
-0.49600000000000044
0.9499999999999997
-0.4129999999999998
1.0459999999999994
-0.656
0.7110000000000003
0.09499999999999975
1.201
-0.991
-0.014000000000000012
0.7030000000000001
0.305
1.081
-0.5429999999999997
0.9109999999999996
-0.3250000000000002
1.1259999999999994
-0.871
0.27500000000000013
0.633
0.5209999999999999
0.809
0.2400000000000002
1.1620000000000004
-0.819
0.4089999999999998
0.5200000000000005
0.7439999999999998
0.38099999999999995
1.02
-0.3439999999999994
1.141
-0.9249999999999998
0.14400000000000013
0.693
0.3700000000000001
1.016
-0.33399999999999996
1.1479999999999997
-0.9469999999999996
0.08999999999999986
0.705
0.33199999999999996
1.0570000000000004
-0.466
1.0140000000000002
-0.5780000000000003
0.8359999999999994
-0.15200000000000014
1.2189999999999999
-1.124
-0.4039999999999999
0.43400000000000005
0.6149999999999998
0.6000000000000001
0.681
0.5310000000000006
0.81
0.242
1.1609999999999998
-0.8150000000000004
0.41900000000000004
0.51
0.7619999999999996
0.34
1.0669999999999997
-0.49
0.9829999999999999
-0.501
0.944
-0.39799999999999996
1.061
-0.6970000000000001
0.6390000000000002
0.21899999999999986
1.125
-0.7050000000000001
0.6419999999999999
0.21100000000000008
1.13
-0.7249999999999996
0.6029999999999999
0.274
1.076
-0.5380000000000003
0.9180000000000001
-0.34099999999999975
1.1119999999999997
-0.835
0.3580000000000001
0.5699999999999998
0.6530000000000005
0.5739999999999998
0.7340000000000002
0.41800000000000015
0.9750000000000005
-0.206
1.233
-1.191
-0.615
0.11399999999999988
0.7969999999999999
0.14400000000000002
1.21
-1.0069999999999997
-0.056999999999999995
0.6930000000000001
0.31000000000000005
1.0739999999999998
-0.52
0.9430000000000001
-0.4009999999999998
1.0580000000000003
-0.688
0.6559999999999999
0.19199999999999998
1.1450000000000005
-0.778
0.496
0.42200000000000015
0.899
-0.004999999999999893
1.2700000000000005
-1.259
-0.837
-0.35799999999999965
0.569
0.43900000000000006
0.9010000000000007
-0.0050000000000003375
1.27
-1.2600000000000002
-0.843
-0.3730000000000002
0.5519999999999996
0.461
0.8679999999999999
0.08499999999999996
1.25
-1.163
-0.519
0.274
0.7389999999999999
0.31700000000000017
1.081
-0.54
0.915
-0.33499999999999996
1.117
-0.8490000000000001
0.32699999999999996
0.5960000000000001
0.601
0.674
0.5449999999999999
0.786
0.29700000000000004
1.112
-0.6419999999999999
0.756
0.006999999999999673
1.2270000000000003
-1.105
-0.34199999999999964
0.5050000000000001
0.54
0.7430000000000003
0.3900000000000001
1.009
-0.31000000000000005
1.1689999999999996
-1.005
-0.063
0.693
0.30899999999999994
1.0739999999999998
-0.5229999999999999
0.9390000000000001
-0.391
1.0670000000000002
-0.712
0.6109999999999998
0.2639999999999998
1.0850000000000002
-0.57
0.8699999999999997
-0.23099999999999987
1.186
-1.0390000000000001
-0.1549999999999998
0.655
0.3540000000000001
1.021
-0.3540000000000001
1.131
-0.8960000000000001
0.21500000000000008
0.6660000000000001
0.44299999999999995
0.9259999999999997
-0.06700000000000017
1.2710000000000008
-1.283
-0.924
-0.5800000000000005
0.251
0.737
0.3140000000000005
1.0830000000000002
-0.548
0.9039999999999999
-0.308
1.1380000000000008
-0.9060000000000001
0.19199999999999973
0.6769999999999998
0.4159999999999999
0.96
-0.16600000000000004
1.249
-1.2349999999999999
-0.762
-0.18299999999999983
0.7250000000000001
0.20999999999999996
1.1560000000000006
-0.8070000000000002
0.43500000000000005
0.4930000000000003
0.7910000000000001
0.2719999999999998
1.134
-0.718
0.6179999999999999
0.24900000000000055
1.0989999999999998
-0.6150000000000002
0.7999999999999998
-0.0810000000000004
1.2309999999999999
-1.1450000000000005
-0.46699999999999997
0.34999999999999964
0.6880000000000006
0.44300000000000006
0.932
-0.08300000000000002
1.27
-1.2830000000000001
-0.9219999999999997
-0.5760000000000001
0.2589999999999999
0.733
0.32399999999999995
1.0730000000000004
-0.5129999999999995
0.9530000000000001
-0.42500000000000004
1.0330000000000001
-0.621
0.7690000000000001
-0.01499999999999968
1.2299999999999995
-1.1239999999999997
-0.401
0.43800000000000017
0.611
0.609
0.6649999999999998
0.5640000000000001
0.7539999999999999
0.3719999999999999
1.032
-0.38000000000000034
1.1070000000000002
-0.8300000000000001
0.3680000000000003
0.5619999999999998
0.6680000000000001
0.5429999999999997
0.7869999999999999
0.29499999999999993
1.1139999999999999
-0.6499999999999999
0.7439999999999998
0.030999999999999917
1.222
-1.08
-0.2679999999999998
0.5760000000000001
0.4560000000000004
0.882
0.04800000000000004
1.2610000000000001
-1.2129999999999996
-0.6799999999999999
-0.01200000000000001
0.7960000000000003
0.10999999999999943
1.222
-1.057
-0.19700000000000006
0.629
0.387
0.978
-0.2240000000000002
1.2229999999999999
-1.162
-0.524
0.2669999999999999
0.7430000000000003
0.3070000000000004
1.0910000000000002
-0.5739999999999998
0.8659999999999997
-0.2220000000000002
1.1909999999999998
-1.052
-0.19200000000000017
0.633
0.38200000000000056
0.9850000000000003
-0.244
1.2120000000000002
-1.13
-0.42299999999999993
0.41100000000000003
0.6369999999999996
0.5550000000000002
0.7590000000000003
0.359
1.0470000000000002
-0.42700000000000005
1.0590000000000002
-0.6989999999999998
0.6339999999999999
0.22800000000000065
1.117
-0.6789999999999999
0.6900000000000001
0.1299999999999999
1.183
-0.9209999999999998
0.1679999999999997
0.6840000000000002
0.395
0.9869999999999999
-0.244
1.2120000000000002
-1.1309999999999998
-0.42799999999999994
0.40400000000000014
0.643
0.5419999999999998
0.782
0.30600000000000005
1.1039999999999999
-0.6139999999999999
0.8039999999999998
-0.08900000000000008
1.23
-1.145
-0.46699999999999964
0.351
0.6869999999999998
0.44399999999999995
0.9299999999999997
-0.07600000000000007
1.271
-1.283
-0.9249999999999998
-0.5830000000000001
0.2469999999999999
0.7399999999999999
0.30799999999999983
1.089
-0.569
0.8729999999999998
-0.23900000000000032
1.1819999999999995
-1.029
-0.12599999999999945
0.6689999999999996
0.33499999999999996
1.0430000000000001
-0.42300000000000004
1.0620000000000003
-0.707
0.6189999999999998
0.2520000000000002
1.097
-0.609
0.81
-0.10099999999999998
1.2289999999999996
-1.1440000000000001
-0.4630000000000001
0.3570000000000002
0.6829999999999998
0.45399999999999974
0.9160000000000004
-0.03799999999999981
1.2730000000000006
-1.279
-0.909
-0.54
0.31899999999999995
0.6960000000000002
0.41800000000000015
0.9640000000000004
-0.17400000000000015
1.2469999999999999
-1.228
-0.736
-0.12699999999999978
0.7560000000000002
0.161
1.1910000000000003
-0.937
0.1280000000000001
0.6960000000000002
0.36099999999999977
1.0270000000000001
-0.368
1.1189999999999998
-0.8619999999999999
0.29400000000000004
0.6200000000000001
0.55
0.762
0.351
1.0560000000000005
-0.45500000000000007
1.0270000000000001
-0.613
0.782
-0.040000000000000036
1.2320000000000002
-1.1380000000000001
-0.4439999999999995
0.3820000000000001
0.6619999999999999
0.5010000000000003
0.847
0.14600000000000035
1.224
-1.0540000000000003
-0.18699999999999983
0.635
0.3799999999999999
0.9889999999999999
-0.2549999999999999
1.206
-1.112
-0.3690000000000002
0.476
0.5720000000000001
0.685
0.516
0.8330000000000002
0.18299999999999983
1.2030000000000003
-0.972
0.038000000000000034
0.706
0.31299999999999994
1.075
-0.5229999999999997
0.9390000000000001
-0.3919999999999999
1.066
-0.71
0.6139999999999999
0.259
1.0909999999999997
-0.5880000000000001
0.843
-0.17100000000000004
1.2120000000000002
-1.1069999999999998
-0.353
0.4940000000000002
0.5529999999999999
0.7199999999999998
0.43900000000000006
0.9459999999999997
-0.121
1.2630000000000001
-1.271
-0.882
-0.47
0.42599999999999993
0.605
0.6160000000000001
0.6509999999999998
0.5920000000000005
0.7050000000000001
0.48099999999999987
0.8879999999999999
0.039999999999999925
1.264
-1.2249999999999999
-0.723
-0.0990000000000002
0.7699999999999996
0.14100000000000001
1.2029999999999998
-0.9830000000000001
0.007000000000000117
0.7049999999999998
0.30600000000000005
1.08
-0.5410000000000004
0.9139999999999997
-0.33200000000000074
1.12
-0.855
0.3129999999999997
0.6070000000000002
0.5789999999999997
0.7130000000000001
0.4610000000000003
0.9160000000000004
-0.03699999999999992
1.2729999999999997
-1.28
-0.911
-0.5459999999999998
0.30900000000000016
0.702
0.403
0.984
-0.23399999999999999
1.218
-1.148
-0.4810000000000001
0.33199999999999985
0.702
0.41100000000000003
0.9740000000000002
-0.20600000000000002
1.233
-1.19
-0.611
0.12
0.796
0.14800000000000002
1.2079999999999997
-1.0
-0.037000000000000366
0.6980000000000001
0.3070000000000004
1.0780000000000003
-0.5349999999999997
0.923
-0.354
1.1019999999999999
-0.806
0.42100000000000004
0.5099999999999998
0.762
0.33899999999999997
1.0679999999999998
-0.4940000000000002
0.9790000000000001
-0.49000000000000005
0.9570000000000003
-0.42999999999999994
1.0280000000000002
-0.6099999999999999
0.7879999999999999
-0.05300000000000005
1.2329999999999999
-1.1430000000000002
-0.4590000000000001
0.3629999999999999
0.6779999999999999
0.4650000000000003
0.9009999999999998
0.0040000000000000036
1.27
-1.258
-0.833
-0.3490000000000002
0.5790000000000002
0.4250000000000007
0.9209999999999998
-0.059000000000000025
1.271
-1.2799999999999998
-0.9139999999999997
-0.5529999999999999
0.29700000000000015
0.71
0.3829999999999999
1.008
-0.30700000000000005
1.1709999999999998
-1.0099999999999998
-0.07800000000000029
0.6889999999999998
0.31299999999999994
1.069
-0.5069999999999997
0.9609999999999999
-0.44499999999999995
1.0110000000000001
-0.5649999999999995
0.8559999999999999
-0.19599999999999973
1.2029999999999998
-1.085
-0.2879999999999998
0.558
0.4780000000000002
0.8479999999999999
0.13600000000000012
1.2280000000000002
-1.0709999999999997
-0.2390000000000001
0.5990000000000002
0.4259999999999997
0.9249999999999998
-0.07100000000000001
1.271
-1.2810000000000001
-0.9169999999999998
-0.5630000000000002
0.2809999999999997
0.7200000000000002
0.35799999999999965
1.037
-0.397
1.0909999999999997
-0.7839999999999998
0.4660000000000002
0.45999999999999996
0.843
0.14200000000000002
1.2250000000000005
-1.0570000000000004
-0.19800000000000006
0.6280000000000001
0.38900000000000023
0.9769999999999994
-0.21900000000000008
1.226
-1.169
-0.5459999999999998
0.2320000000000002
0.7610000000000001
0.26
1.134
-0.722
0.6099999999999994
0.262
1.0870000000000002
-0.5760000000000001
0.862
-0.21200000000000008
1.1949999999999998
-1.064
-0.22699999999999998
0.609
0.41300000000000026
0.9430000000000001
-0.122
1.2619999999999996
-1.267
-0.8680000000000001
-0.43599999999999994
0.47299999999999986
0.556
0.7100000000000001
0.46099999999999985
0.915
-0.03300000000000036
1.2730000000000001
-1.278
-0.9059999999999999
-0.5339999999999999
0.33000000000000007
0.688
0.4360000000000004
0.94
-0.10499999999999954
1.266
-1.277
-0.902
-0.5229999999999999
0.3460000000000001
0.676
0.46499999999999986
0.8999999999999999
0.0050000000000000044
1.27
-1.256
-0.8289999999999997
-0.3390000000000001
0.591
0.4099999999999997
0.942
-0.1200000000000001
1.263
-1.2680000000000002
-0.871
-0.4419999999999997
0.46499999999999986
0.5640000000000001
0.6940000000000004
0.49499999999999966
0.8649999999999993
0.10000000000000053
1.245
-1.1420000000000003
-0.45099999999999996
0.3729999999999999
0.6699999999999999
0.4829999999999999
0.8739999999999999
0.07600000000000007
1.2540000000000002
-1.1789999999999998
-0.5700000000000001
0.19099999999999984
0.7779999999999999
0.20999999999999996
1.171
-0.8580000000000001
0.3210000000000002
0.5980000000000003
0.5950000000000001
0.6840000000000002
0.5240000000000001
0.8199999999999998
0.21500000000000008
1.1820000000000002
-0.8899999999999997
0.2450000000000001
0.649
0.4840000000000002
0.8660000000000001
0.09499999999999975
1.2469999999999999
-1.149
-0.47500000000000053
0.33899999999999997
0.6970000000000001
0.42200000000000004
0.959
-0.16100000000000003
1.2510000000000003
-1.2409999999999997
-0.7789999999999999
-0.2230000000000001
0.6970000000000001
0.254
1.1189999999999998
-0.677
0.694
0.122
1.1879999999999997
-0.938
0.125
0.6970000000000001
0.35799999999999965
1.0300000000000002
-0.3780000000000001
1.1090000000000004
-0.8360000000000001
0.35499999999999954
0.5729999999999995
0.6470000000000002
0.586
0.7119999999999997
0.46499999999999986
0.911
-0.021000000000000796
1.273
-1.2730000000000001
-0.889
-0.4870000000000001
0.4009999999999998
0.629
0.567
0.7389999999999999
0.406
0.9910000000000005
-0.2530000000000001
1.2080000000000002
-1.119
-0.389
0.45199999999999996
0.597
0.6369999999999996
0.6100000000000001
0.6700000000000004
0.5550000000000002
0.7699999999999999
0.33699999999999974
1.072
-0.5090000000000003
0.96
-0.442
1.0150000000000001
-0.5739999999999998
0.843
-0.16599999999999993
1.2140000000000004
-1.1140000000000003
-0.3719999999999999
0.4720000000000002
0.5760000000000001
0.677
0.5309999999999997
0.8089999999999997
0.24299999999999988
1.1599999999999997
-0.8099999999999996
0.4289999999999998
0.5
0.7789999999999999
0.2999999999999998
1.1079999999999999
-0.6270000000000002
0.7809999999999997
-0.04300000000000004
1.2319999999999993
-1.137
-0.44099999999999984
0.3860000000000001
0.6589999999999998
0.508
0.8359999999999999
0.17399999999999993
1.2079999999999997
-0.992
-0.016000000000000014
0.702
0.30500000000000016
1.08
-0.5409999999999999
0.9140000000000006
-0.33099999999999996
1.121
-0.8580000000000001
0.30600000000000005
0.612
0.5680000000000001
0.7310000000000003
0.4220000000000006
0.9699999999999998
-0.19200000000000017
1.2389999999999999
-1.2080000000000002
-0.673
0.004000000000000448
0.798
0.10899999999999999
1.223
-1.0599999999999996
-0.20699999999999985
0.6219999999999999
0.3959999999999999
0.9670000000000001
-0.189
1.24
-1.209
-0.6759999999999999
-0.0020000000000000018
0.7969999999999999
0.10899999999999999
1.222
-1.0590000000000002
-0.20399999999999974
0.6239999999999997
0.39400000000000013
0.9700000000000002
-0.2
1.2349999999999999
-1.196
-0.6309999999999998
0.08299999999999999
0.8009999999999999
0.12699999999999978
1.2179999999999995
-1.038
-0.14200000000000013
0.66
0.347
1.0300000000000002
-0.3800000000000008
1.1070000000000002
-0.8289999999999997
0.369
0.5599999999999996
0.6719999999999997
0.5370000000000004
0.7980000000000003
0.26900000000000013
1.139
-0.734
0.5870000000000002
0.29800000000000004
1.052
-0.45999999999999996
1.0190000000000001
-0.5919999999999999
0.8139999999999998
-0.10599999999999987
1.2279999999999998
-1.145
-0.4660000000000002
0.35199999999999987
0.6859999999999999
0.4460000000000002
0.9270000000000005
-0.06899999999999995
1.271
-1.2839999999999998
-0.926
-0.5859999999999999
0.24200000000000005
0.742
0.30100000000000016
1.0950000000000002
-0.5900000000000001
0.8420000000000001
-0.1689999999999996
1.2120000000000002
-1.1090000000000002
-0.35799999999999993
0.488
0.5590000000000002
0.7080000000000002
0.46499999999999986
0.9100000000000001
-0.019000000000000128
1.272
-1.272
-0.8839999999999999
-0.476
0.41800000000000015
0.613
0.6000000000000001
0.6800000000000006
0.5329999999999999
0.8070000000000004
0.248
1.156
-0.7949999999999999
0.4610000000000003
0.46399999999999997
0.8370000000000002
0.15900000000000003
1.2160000000000002
-1.021
-0.09499999999999997
0.681
0.3219999999999996
1.0590000000000002
-0.47399999999999975
1.0029999999999997
-0.5510000000000002
0.8769999999999999
-0.24099999999999966
1.182
-1.028
-0.12400000000000055
0.6699999999999999
0.33399999999999985
1.045
-0.42900000000000005
1.056
-0.69
0.6499999999999999
0.2010000000000005
1.138
-0.754
0.5459999999999998
0.3560000000000001
0.9860000000000002
-0.255
1.2050000000000005
-1.108
-0.35799999999999965
0.48799999999999977
0.5590000000000002
0.709
0.4640000000000004
0.9109999999999996
-0.021999999999999797
1.273
-1.274
-0.8900000000000001
-0.49200000000000005
0.3939999999999997
0.6349999999999998
0.554
0.7609999999999999
0.35599999999999987
1.0510000000000002
-0.4400000000000004
1.0440000000000003
-0.6579999999999999
0.7069999999999999
0.1030000000000002
1.1969999999999996
-0.9749999999999996
0.02699999999999969
0.7060000000000004
0.31000000000000005
1.0780000000000003
-0.5329999999999999
0.9249999999999999
-0.359
1.097
-0.7939999999999998
0.44700000000000006
0.482
0.8090000000000002
0.2270000000000001
1.1710000000000003
-0.8499999999999996
0.3390000000000001
0.5840000000000001
0.6239999999999999
0.6299999999999999
0.6319999999999997
0.6289999999999996
0.636
0.6229999999999998
0.6470000000000002
0.6010000000000004
0.6879999999999997
0.5169999999999999
0.8330000000000002
0.18399999999999994
1.202
-0.968
0.04899999999999993
0.706
0.31599999999999984
1.0719999999999996
-0.5130000000000003
0.952
-0.42399999999999993
1.0339999999999998
-0.624
0.7650000000000001
-0.007000000000000006
1.2289999999999999
-1.1180000000000003
-0.3819999999999997
0.45999999999999996
0.589
0.6520000000000001
0.5819999999999999
0.7219999999999998
0.44400000000000006
0.94
-0.10499999999999998
1.267
-1.278
-0.9059999999999999
-0.533
0.33000000000000007
0.688
0.4370000000000003
0.9400000000000001
-0.10499999999999998
1.266
-1.2770000000000001
-0.903
-0.524
0.345
0.6759999999999993
0.4630000000000001
0.903
-0.0030000000000001137
1.2710000000000001
-1.262
-0.8499999999999996
-0.389
0.5329999999999999
0.4850000000000003
0.8300000000000001
0.18100000000000005
1.2029999999999998
-0.9720000000000002
0.038999999999999924
0.7060000000000001
0.3129999999999997
1.074
-0.5219999999999998
0.9399999999999995
-0.3949999999999998
1.064
-0.7030000000000003
0.6279999999999999
0.238
1.109
-0.6510000000000002
0.7389999999999999
0.040000000000000036
1.2190000000000003
-1.07
-0.2360000000000002
0.601
0.42399999999999993
0.9289999999999998
-0.08100000000000007
1.269
-1.2810000000000001
-0.915
-0.556
0.2919999999999999
0.7130000000000001
0.375
1.017
-0.33499999999999996
1.1480000000000001
-0.9449999999999998
0.09299999999999997
0.7040000000000002
0.3340000000000001
1.0549999999999997
-0.4590000000000001
1.022
-0.5990000000000002
0.8040000000000003
-0.08400000000000007
1.2309999999999999
-1.1469999999999998
-0.47400000000000003
0.3410000000000002
0.6949999999999998
0.42700000000000005
0.9539999999999997
-0.14500000000000002
1.257
-1.254
-0.8250000000000002
-0.33000000000000007
0.6000000000000001
0.39700000000000024
0.9589999999999999
-0.16799999999999993
1.2479999999999998
-1.2309999999999999
-0.7490000000000001
-0.15399999999999991
0.742
0.18300000000000027
1.1759999999999997
-0.8810000000000002
0.266
0.6369999999999996
0.512
0.823
0.20500000000000007
1.188
-0.915
0.18400000000000016
0.6779999999999999
0.41200000000000014
0.9660000000000002
-0.18400000000000016
1.2429999999999999
-1.217
-0.7009999999999996
-0.05200000000000049
0.786
0.119
1.2159999999999997
-1.0339999999999998
-0.13099999999999978
0.6659999999999999
0.3400000000000003
1.0380000000000003
-0.406
1.0809999999999995
-0.7569999999999999
0.5210000000000004
0.3919999999999999
0.9409999999999998
-0.12199999999999989
1.2619999999999996
-1.2640000000000002
-0.8599999999999999
-0.41500000000000004
0.5009999999999999
0.524
0.765
0.3370000000000002
1.0699999999999994
-0.5029999999999997
0.9670000000000001
-0.4590000000000001
0.9950000000000001
-0.5230000000000001
0.9160000000000004
-0.3309999999999995
1.121
-0.859
0.3039999999999998
0.613
0.565
0.7370000000000001
0.4079999999999999
0.9880000000000004
-0.24300000000000033
1.214
-1.1350000000000002
-0.43900000000000006
0.38900000000000023
0.656
0.5150000000000001
0.8259999999999996
0.199
1.192
-0.9299999999999999
0.14600000000000002
0.6910000000000001
0.376
1.0100000000000002
-0.31499999999999995
1.1640000000000006
-0.992
-0.028999999999999915
0.7010000000000001
0.30299999999999994
1.0819999999999999
-0.548
0.905
-0.3099999999999996
1.1370000000000005
-0.9020000000000001
0.20199999999999996
0.6720000000000002
0.42799999999999994
0.9450000000000003
-0.122
1.263
-1.2690000000000001
-0.8750000000000002
-0.45299999999999996
0.45100000000000007
0.5800000000000001
0.6639999999999999
0.556
0.766
0.34600000000000003
1.062
-0.476
1.001
-0.5470000000000002
0.8820000000000006
-0.2530000000000001
1.175
-1.009
-0.07200000000000006
0.69
0.31200000000000006
1.0710000000000002
-0.5129999999999999
0.9540000000000002
-0.42700000000000005
1.0310000000000001
-0.617
0.7770000000000001
-0.03000000000000025
1.2320000000000002
-1.133
-0.4289999999999998
0.40300000000000047
0.6440000000000001
0.54
0.7850000000000001
0.29900000000000015
1.11
-0.637
0.7659999999999998
-0.01200000000000001
1.229
-1.12
-0.3869999999999998
0.45500000000000007
0.595
0.6419999999999999
0.6019999999999999
0.6850000000000005
0.524
0.8210000000000002
0.2140000000000002
1.1820000000000002
-0.8930000000000002
0.23899999999999988
0.6520000000000001
0.476
0.8779999999999999
0.06299999999999972
1.2579999999999998
-1.197
-0.628
0.09
0.7999999999999998
0.1299999999999999
1.2169999999999996
-1.0330000000000004
-0.129
0.6670000000000007
0.33899999999999997
1.0390000000000006
-0.4099999999999999
1.0760000000000005
-0.7440000000000002
0.5470000000000006
0.357
0.9860000000000002
-0.2530000000000001
1.206
-1.1129999999999995
-0.37200000000000005
0.47299999999999986
0.5750000000000002
0.6779999999999999
0.528
0.8130000000000002
0.23399999999999999
1.1670000000000003
-0.8380000000000001
0.3680000000000003
0.5589999999999999
0.6719999999999997
0.5349999999999999
0.8009999999999999
0.262
1.1439999999999997
-0.754
0.546
0.3560000000000003
0.9870000000000001
-0.2569999999999999
1.204
-1.1059999999999999
-0.34999999999999987
0.4969999999999999
0.5500000000000003
0.726
0.42699999999999994
0.9630000000000001
-0.16900000000000004
1.249
-1.2340000000000004
-0.7559999999999998
-0.1689999999999996
0.733
0.19700000000000006
1.166
-0.8439999999999999
0.3530000000000002
0.573
0.6460000000000004
0.5869999999999997
0.712
0.46699999999999986
0.9089999999999999
-0.016000000000000014
1.2720000000000002
-1.2710000000000001
-0.88
-0.4650000000000003
0.43300000000000005
0.5979999999999999
0.6299999999999999
0.6240000000000001
0.645
0.605
0.6799999999999999
0.5339999999999998
0.8049999999999997
0.2520000000000002
1.153
-0.785
0.482
0.4390000000000005
0.875
0.05900000000000016
1.258
-1.1970000000000005
-0.6269999999999998
0.08999999999999997
0.8
0.13
1.2160000000000002
-1.0330000000000001
-0.1279999999999999
0.667
0.33799999999999986
1.04
-0.4129999999999998
1.0729999999999995
-0.7370000000000001
0.5619999999999998
0.3360000000000003
1.0100000000000002
-0.32800000000000007
1.1519999999999997
-0.9570000000000001
0.06399999999999961
0.7070000000000007
0.31899999999999995
1.07
-0.5069999999999999
0.9610000000000003
-0.44599999999999973
1.01
-0.5619999999999994
0.861
-0.20500000000000007
1.1989999999999998
-1.075
-0.2569999999999997
0.585
0.44300000000000006
0.9009999999999998
-0.0020000000000000018
1.2699999999999998
-1.2590000000000003
-0.839
-0.3639999999999999
0.5630000000000006
0.4469999999999996
0.8889999999999998
0.027000000000000135
1.2659999999999998
-1.2349999999999999
-0.754
-0.16699999999999982
0.735
0.19399999999999995
1.1680000000000001
-0.851
0.33699999999999997
0.5850000000000001
0.621
0.6349999999999998
0.622
0.649
0.5969999999999995
0.6949999999999998
0.5030000000000001
0.8539999999999996
0.131
1.232
-1.087
-0.28400000000000025
0.5609999999999999
0.4739999999999993
0.8540000000000001
0.121
1.2359999999999998
-1.101
-0.32600000000000007
0.5209999999999999
0.5219999999999998
0.7739999999999998
0.3169999999999997
1.0920000000000005
-0.5730000000000004
0.8680000000000001
-0.22599999999999998
1.1889999999999996
-1.0460000000000003
-0.1739999999999995
0.6440000000000001
0.3679999999999999
1.004
-0.2999999999999998
1.175
-1.0220000000000002
-0.11000000000000001
0.6759999999999999
0.32699999999999996
1.0540000000000003
-0.456
1.025
-0.6070000000000002
0.7910000000000004
-0.05799999999999983
1.233
-1.1440000000000001
-0.46399999999999997
0.3560000000000003
0.6839999999999997
0.45199999999999996
0.919
-0.04799999999999999
1.2729999999999997
-1.282
-0.9179999999999997
-0.5640000000000001
0.2789999999999999
0.722
0.3540000000000001
1.041
-0.41100000000000003
1.0759999999999996
-0.744
0.548
0.35599999999999987
0.9869999999999999
-0.2560000000000002
1.2040000000000002
-1.107
-0.35299999999999976
0.4929999999999999
0.5540000000000003
0.7189999999999999
0.44200000000000017
0.9420000000000001
-0.10899999999999999
1.266
-1.276
-0.9000000000000001
-0.517
0.35599999999999987
0.668
0.48199999999999976
0.875
0.07299999999999951
1.255
-1.1830000000000003
-0.5840000000000001
0.16700000000000004
0.786
0.18599999999999994
1.1870000000000003
-0.9179999999999999
0.17599999999999993
0.681
0.4039999999999999
0.976
-0.21299999999999997
1.229
-1.179
-0.577
0.17900000000000027
0.782
0.1980000000000004
1.1789999999999998
-0.8879999999999999
0.25
0.6460000000000001
0.49099999999999966
0.856
0.12099999999999955
1.2360000000000002
-1.104
-0.33599999999999997
0.5109999999999997
0.534
0.7550000000000001
0.363
1.0419999999999998
-0.41200000000000003
1.0749999999999997
-0.741
0.5549999999999999
0.347
0.9979999999999998
-0.2889999999999999
1.1820000000000004
-1.044
-0.17099999999999982
0.6460000000000004
0.36499999999999977
1.0079999999999996
-0.31199999999999983
1.166
-0.9960000000000004
-0.039000000000000146
0.6989999999999998
0.3039999999999998
1.08
-0.5420000000000003
0.9120000000000001
-0.3280000000000003
1.1229999999999998
-0.8649999999999998
0.2889999999999997
0.6229999999999998
0.5429999999999993
0.774
0.3240000000000003
1.085
-0.552
0.899
-0.29800000000000004
1.146
-0.927
0.14100000000000001
0.694
0.368
1.0179999999999998
-0.3420000000000001
1.1420000000000003
-0.9279999999999999
0.13600000000000012
0.696
0.363
1.0239999999999998
-0.35899999999999976
1.1270000000000002
-0.8850000000000002
0.2430000000000001
0.6519999999999999
0.47699999999999987
0.877
0.06599999999999984
1.257
-1.1920000000000002
-0.6119999999999999
0.1180000000000001
0.797
0.1459999999999999
1.209
-1.0030000000000001
-0.04600000000000026
0.6959999999999997
0.30800000000000005
1.0759999999999996
-0.5289999999999999
0.931
-0.3730000000000001
1.085
-0.7599999999999998
0.518
0.3969999999999998
0.9349999999999996
-0.10500000000000001
1.2650000000000001
-1.2719999999999998
-0.8859999999999997
-0.48099999999999987
0.41000000000000014
0.6200000000000001
0.585
0.7069999999999999
0.476
0.8939999999999999
0.02400000000000002
1.267
-1.2420000000000002
-0.7790000000000001
-0.22299999999999986
0.6969999999999998
0.25400000000000045
1.1189999999999998
-0.677
0.6950000000000001
0.12200000000000077
1.1880000000000002
-0.938
0.12299999999999978
0.6970000000000001
0.35700000000000004
1.031
-0.3820000000000001
1.106
-0.8260000000000001
0.3769999999999998
0.5530000000000002
0.6850000000000005
0.5090000000000003
0.843
0.15700000000000003
1.2189999999999999
-1.032
-0.12699999999999978
0.6679999999999999
0.33799999999999986
1.0410000000000004
-0.41500000000000004
1.0709999999999997
-0.7309999999999999
0.573
0.3210000000000006
1.0270000000000001
-0.381
1.105
-0.8239999999999998
0.3809999999999998
0.55
0.6909999999999998
0.49600000000000044
0.863
0.10599999999999987
1.2429999999999999
-1.1310000000000002
-0.4179999999999997
0.4159999999999999
0.6319999999999999
0.565
0.7429999999999994
0.39600000000000013
1.0030000000000001
-0.29100000000000037
1.1829999999999998
-1.0459999999999998
-0.176
0.6429999999999998
0.369
1.0029999999999997
-0.29600000000000026
1.178
-1.0310000000000001
-0.134
0.6660000000000004
0.33899999999999997
1.0380000000000003
-0.4079999999999995
1.0790000000000002
-0.7519999999999998
0.5329999999999999
0.3769999999999998
0.96
-0.17799999999999994
1.2439999999999998
-1.2189999999999999
-0.7090000000000005
-0.0690000000000004
0.7809999999999997
0.126
1.212
-1.0190000000000001
-0.09000000000000008
0.683
0.3200000000000003
1.0620000000000003
-0.4820000000000002
0.9930000000000003
-0.525
0.912
-0.322
1.128
-0.8780000000000001
0.258
0.643
0.49900000000000055
0.8449999999999998
0.151
1.222
-1.044
-0.15899999999999997
0.6510000000000002
0.35799999999999965
1.016
-0.33599999999999985
1.146
-0.9400000000000001
0.10599999999999987
0.702
0.3420000000000001
1.047
-0.43300000000000005
1.052
-0.6789999999999998
0.6699999999999999
0.16800000000000015
1.161
-0.8380000000000001
0.365
0.5619999999999999
0.6669999999999998
0.5469999999999997
0.782
0.308
1.102
-0.6060000000000003
0.8159999999999998
-0.11299999999999955
1.2269999999999999
-1.141
-0.454
0.3700000000000001
0.673
0.4769999999999994
0.8830000000000002
0.05200000000000049
1.2610000000000001
-1.211
-0.675
0.0
0.798
0.10899999999999999
1.223
-1.06
-0.20600000000000007
0.6229999999999998
0.395
0.9680000000000001
-0.19299999999999962
1.238
-1.2040000000000002
-0.659
0.03200000000000003
0.8009999999999999
0.11100000000000021
1.223
-1.061
-0.20800000000000002
0.621
0.39800000000000013
0.9650000000000003
-0.1849999999999996
1.242
-1.214
-0.6919999999999997
-0.034000000000000696
0.7909999999999999
0.11399999999999988
1.219
-1.0459999999999998
-0.16599999999999993
0.647
0.363
1.0099999999999998
-0.31800000000000006
1.161
-0.984
-0.006000000000000227
0.7049999999999996
0.30300000000000016
1.0829999999999997
-0.552
0.8980000000000006
-0.2950000000000004
1.1470000000000002
-0.9319999999999999
0.129
0.6969999999999998
0.35800000000000054
1.029
-0.3759999999999999
1.1110000000000002
-0.8399999999999999
0.345
0.582
0.6299999999999999
0.619
0.6530000000000005
0.5890000000000001
0.71
0.47
0.904
-0.0030000000000001137
1.2710000000000001
-1.263
-0.8509999999999998
-0.3929999999999998
0.5280000000000005
0.492
0.8199999999999998
0.20599999999999996
1.1869999999999998
-0.9100000000000001
0.19599999999999973
0.673
0.42399999999999993
0.95
-0.1359999999999999
1.2589999999999995
-1.26
-0.8460000000000001
-0.381
0.543
0.47300000000000075
0.849
0.133
1.23
-1.078
-0.2570000000000001
0.5840000000000001
0.4450000000000003
0.8979999999999997
0.004000000000000448
1.2690000000000001
-1.2550000000000001
-0.825
-0.329
0.601
0.395
0.962
-0.17700000000000005
1.245
-1.2220000000000002
-0.7170000000000001
-0.0860000000000003
0.7749999999999999
0.13400000000000034
1.2069999999999999
-1.0
-0.03699999999999992
0.6979999999999995
0.30600000000000005
1.0779999999999998
-0.5349999999999999
0.9230000000000003
-0.35199999999999987
1.103
-0.8090000000000002
0.41500000000000026
0.516
0.7520000000000002
0.3630000000000002
1.0410000000000001
-0.4090000000000007
1.0779999999999998
-0.75
0.5350000000000001
0.3740000000000001
0.9650000000000001
-0.19200000000000017
1.2380000000000004
-1.2029999999999998
-0.6540000000000001
0.040000000000000036
0.802
0.113
1.2229999999999999
-1.059
-0.20399999999999974
0.6240000000000001
0.39400000000000013
0.9700000000000001
-0.19999999999999973
1.2349999999999994
-1.195
-0.6299999999999999
0.08499999999999996
0.8009999999999997
0.1280000000000001
1.217
-1.036
-0.1380000000000008
0.663
0.3440000000000003
1.0330000000000001
-0.391
1.0959999999999999
-0.798
0.43699999999999983
0.494
0.79
0.274
1.132
-0.71
0.6330000000000005
0.22599999999999987
1.1190000000000002
-0.6849999999999998
0.6800000000000002
0.1479999999999997
1.173
-0.8819999999999999
0.262
0.6390000000000002
0.5070000000000001
0.8329999999999997
0.18199999999999994
1.2040000000000006
-0.974
0.03399999999999981
0.706
0.3120000000000003
1.076
-0.5270000000000001
0.9340000000000002
-0.3799999999999999
1.0789999999999997
-0.7429999999999999
0.5519999999999996
0.351
0.9930000000000003
-0.2749999999999999
1.1920000000000002
-1.0719999999999996
-0.25099999999999945
0.5900000000000001
0.4369999999999994
0.9100000000000001
-0.028000000000000025
1.272
-1.273
-0.8879999999999999
-0.4870000000000001
0.40200000000000014
0.6280000000000001
0.569
0.7349999999999999
0.41500000000000004
0.9800000000000004
-0.21899999999999942
1.2269999999999999
-1.1720000000000002
-0.557
0.21500000000000008
0.7690000000000001
0.23700000000000002
1.152
-0.786
0.48099999999999987
0.43999999999999995
0.8730000000000002
0.06599999999999984
1.2560000000000002
-1.1879999999999997
-0.599
0.14100000000000001
0.7919999999999998
0.16299999999999992
1.2000000000000002
-0.9689999999999999
0.045999999999999985
0.706
0.31499999999999995
1.073
-0.516
0.9489999999999998
-0.41500000000000004
1.0440000000000005
-0.649
0.7230000000000001
0.07399999999999984
1.2089999999999996
-1.025
-0.10699999999999998
0.6760000000000002
0.32699999999999996
1.053
-0.45399999999999974
1.0270000000000001
-0.613
0.782
-0.040000000000000036
1.2320000000000002
-1.138
-0.44399999999999995
0.3819999999999999
0.6619999999999999
0.5010000000000001
0.847
0.14500000000000002
1.2249999999999999
-1.0559999999999996
-0.19499999999999984
0.6300000000000003
0.3860000000000001
0.98
-0.22999999999999998
1.2199999999999998
-1.153
-0.496
0.30900000000000016
0.7170000000000001
0.37200000000000033
1.0219999999999998
-0.34899999999999975
1.1360000000000001
-0.91
0.1809999999999996
0.6809999999999999
0.4039999999999999
0.9750000000000001
-0.21099999999999985
1.2299999999999995
-1.183
-0.5899999999999999
0.15799999999999992
0.7880000000000003
0.17800000000000038
1.1920000000000002
-0.935
0.13200000000000012
0.6950000000000001
0.3640000000000003
1.0230000000000001
-0.356
1.129
-0.8929999999999998
0.22300000000000003
0.6620000000000004
0.4529999999999994
0.9119999999999999
-0.028000000000000025
1.2720000000000002
-1.275
-0.8939999999999999
-0.5019999999999998
0.37900000000000045
0.6489999999999996
0.5250000000000004
0.8089999999999999
0.241
1.161
-0.816
0.41600000000000004
0.5129999999999999
0.7559999999999998
0.3540000000000001
1.052
-0.44199999999999995
1.042
-0.6519999999999997
0.7169999999999999
0.08400000000000007
1.205
-1.008
-0.062
0.6919999999999993
0.31099999999999994
1.0719999999999996
-0.5169999999999999
0.9480000000000004
-0.41300000000000003
1.045
-0.6539999999999999
0.7149999999999999
0.08800000000000008
1.2039999999999997
-1.0030000000000001
-0.04699999999999993
0.696
0.3080000000000003
1.0760000000000005
-0.53
0.93
-0.3700000000000001
1.088
-0.7670000000000001
0.5030000000000001
0.41500000000000004
0.9089999999999998
-0.03299999999999992
1.2710000000000004
-1.2729999999999997
-0.8860000000000001
-0.48
0.4119999999999999
0.619
0.5880000000000005
0.702
0.4870000000000001
0.8780000000000001
0.06599999999999984
1.2569999999999997
-1.193
-0.617
0.10999999999999988
0.798
0.14100000000000046
1.2120000000000002
-1.013
-0.07299999999999995
0.6890000000000001
0.31400000000000006
1.068
-0.504
0.965
-0.45399999999999996
1.001
-0.5379999999999998
0.8950000000000005
-0.28300000000000014
1.156
-0.9570000000000001
0.06499999999999995
0.7069999999999999
0.31999999999999984
1.0690000000000002
-0.504
0.966
-0.45599999999999996
0.9979999999999998
-0.532
0.9039999999999999
-0.30299999999999994
1.142
-0.9180000000000001
0.16299999999999992
0.6869999999999998
0.387
0.996
-0.27300000000000013
1.1950000000000003
-1.0800000000000005
-0.2749999999999999
0.5699999999999998
0.46199999999999997
0.8720000000000003
0.07399999999999984
1.2540000000000004
-1.1789999999999998
-0.5700000000000003
0.19099999999999984
0.778
0.21099999999999985
1.1710000000000003
-0.857
0.32299999999999995
0.597
0.5980000000000003
0.678
0.537
0.7999999999999998
0.2650000000000001
1.1420000000000003
-0.7460000000000004
0.5640000000000001
0.33199999999999985
1.015
-0.34299999999999997
1.1389999999999998
-0.921
0.15500000000000025
0.69
0.3800000000000001
1.005
-0.30100000000000005
1.1749999999999998
-1.0230000000000001
-0.1120000000000001
0.6750000000000003
0.3280000000000003
1.052
-0.45199999999999996
1.0290000000000001
-0.6189999999999998
0.772
-0.02
1.2309999999999999
-1.1279999999999997
-0.41100000000000003
0.4249999999999998
0.624
0.583
0.712
0.4660000000000002
0.9089999999999998
-0.018000000000000682
1.2720000000000002
-1.272
-0.8820000000000006
-0.472
0.4239999999999995
0.6069999999999998
0.6109999999999998
0.6599999999999999
0.5739999999999998
0.7370000000000001
0.4119999999999999
0.9840000000000002
-0.231
1.221
-1.155
-0.5010000000000001
0.302
0.722
0.361
1.034
-0.3880000000000001
1.0990000000000002
-0.8069999999999999
0.41700000000000026
0.514
0.7549999999999999
0.3570000000000002
1.048
-0.43100000000000005
1.0540000000000003
-0.685
0.659
0.18699999999999997
1.149
-0.792
0.46599999999999997
0.45799999999999974
0.8460000000000001
0.136
1.2280000000000002
-1.0699999999999998
-0.2350000000000001
0.6020000000000001
0.42300000000000004
0.9300000000000002
-0.085
1.2690000000000001
-1.28
-0.913
-0.55
0.30199999999999994
0.7070000000000001
0.3900000000000001
0.999
-0.28000000000000025
1.19
-1.0670000000000002
-0.23599999999999977
0.6019999999999999
0.42200000000000015
0.9320000000000004
-0.08799999999999986
1.2689999999999997
-1.279
-0.9110000000000003
-0.5449999999999999
0.31000000000000005
0.702
0.4039999999999999
0.9820000000000002
-0.22899999999999987
1.2209999999999999
-1.157
-0.508
0.2909999999999999
0.729
0.34299999999999997
1.0540000000000003
-0.45100000000000007
1.0310000000000001
-0.625
0.7630000000000001
-0.0030000000000001137
1.229
-1.115
-0.373
0.471
0.578
0.6739999999999999
0.538
0.7969999999999997
0.272
1.1359999999999997
-0.7239999999999999
0.6070000000000002
0.266
1.0830000000000002
-0.5609999999999999
0.8829999999999999
-0.26099999999999995
1.17
-0.9930000000000001
-0.030999999999999694
0.7010000000000001
0.30299999999999994
1.0809999999999995
-0.5460000000000003
0.9069999999999999
-0.31699999999999995
1.1320000000000001
-0.889
0.23399999999999999
0.657
0.46599999999999975
0.8929999999999998
0.02300000000000013
1.267
-1.242
-0.7780000000000005
-0.22000000000000064
0.6989999999999998
0.2509999999999999
1.122
-0.686
0.6779999999999999
0.15100000000000025
1.172
-0.8760000000000001
0.27700000000000014
0.6299999999999999
0.5269999999999999
0.8000000000000003
0.2629999999999999
1.1429999999999998
-0.75
0.5549999999999997
0.3440000000000001
1.0010000000000003
-0.30000000000000004
1.1740000000000002
-1.0199999999999998
-0.10499999999999954
0.6789999999999998
0.32399999999999984
1.0570000000000004
-0.4660000000000002
1.0130000000000001
-0.577
0.8380000000000001
-0.1549999999999998
1.2169999999999996
-1.1219999999999999
-0.3959999999999999
0.4439999999999995
0.6059999999999999
0.6200000000000001
0.6440000000000001
0.605
0.6799999999999997
0.5329999999999999
0.8059999999999998
0.2510000000000001
1.154
-0.788
0.476
0.4460000000000006
0.8650000000000002
0.08699999999999974
1.2490000000000006
-1.157
-0.4980000000000002
0.30600000000000005
0.7200000000000001
0.367
1.0280000000000005
-0.3679999999999999
1.1179999999999994
-0.8609999999999998
0.2969999999999997
0.6179999999999999
0.554
0.7550000000000003
0.3680000000000001
1.037
-0.394
1.0940000000000003
-0.7919999999999998
0.44899999999999984
0.48
0.8119999999999998
0.21999999999999997
1.1760000000000002
-0.8700000000000001
0.29300000000000015
0.6190000000000002
0.552
0.7589999999999999
0.3589999999999999
1.048
-0.43000000000000016
1.056
-0.69
0.6500000000000004
0.20199999999999996
1.138
-0.7530000000000001
0.548
0.3540000000000001
0.9889999999999999
-0.262
1.1999999999999997
-1.096
-0.3200000000000003
0.528
0.5140000000000002
0.7889999999999999
0.2839999999999998
1.124
-0.6839999999999999
0.6830000000000003
0.14200000000000002
1.177
-0.8959999999999999
0.22899999999999965
0.658
0.4630000000000001
0.8970000000000001
0.01100000000000012
1.2690000000000001
-1.251
-0.8109999999999999
-0.29600000000000026
0.6339999999999999
0.3490000000000002
1.02
-0.35199999999999987
1.1319999999999997
-0.8999999999999995
0.20499999999999985
0.6709999999999999
0.43100000000000005
0.9409999999999998
-0.11099999999999999
1.2650000000000001
-1.2739999999999996
-0.893
-0.5
0.383
0.6449999999999996
0.532
0.7969999999999997
0.26900000000000013
1.138
-0.7309999999999999
0.5920000000000005
0.2889999999999997
1.061
-0.488
0.9849999999999999
-0.504
0.94
-0.388
1.0710000000000006
-0.7229999999999999
0.59
0.29499999999999993
1.0549999999999997
-0.47
1.0070000000000001
-0.5609999999999999
0.8610000000000002
-0.20599999999999952
1.1989999999999998
-1.0739999999999998
-0.254
0.5879999999999999
0.43999999999999995
0.9050000000000002
-0.014000000000000012
1.271
-1.266
-0.8640000000000001
-0.42500000000000027
0.48799999999999955
0.5389999999999997
0.7400000000000002
0.3939999999999999
1.005
-0.29500000000000015
1.1800000000000006
-1.0370000000000004
-0.15099999999999997
0.6569999999999999
0.3500000000000001
1.0249999999999995
-0.367
1.1190000000000002
-0.8639999999999999
0.29000000000000004
0.623
0.5439999999999996
0.7730000000000001
0.32600000000000007
1.0830000000000002
-0.5439999999999996
0.9109999999999996
-0.326
1.125
-0.8700000000000001
0.2789999999999999
0.6299999999999999
0.5269999999999992
0.8
0.2629999999999999
1.1429999999999998
-0.7510000000000001
0.5539999999999998
0.34499999999999975
0.9989999999999997
-0.29499999999999993
1.178
-1.032
-0.13600000000000012
0.665
0.3410000000000002
1.037
-0.40200000000000014
1.0839999999999996
-0.7669999999999995
0.5030000000000001
0.41600000000000037
0.9080000000000004
-0.028999999999999915
1.271
-1.2710000000000001
-0.881
-0.4670000000000005
0.4299999999999997
0.601
0.6240000000000001
0.6359999999999997
0.622
0.6500000000000001
0.5960000000000001
0.698
0.4969999999999999
0.8629999999999998
0.10599999999999998
1.243
-1.131
-0.41900000000000004
0.4149999999999999
0.6339999999999999
0.5620000000000003
0.7480000000000002
0.3859999999999999
1.0150000000000001
-0.32699999999999996
1.155
-0.9650000000000003
0.043
0.7080000000000001
0.31099999999999994
1.077
-0.5299999999999998
0.93
-0.3690000000000001
1.088
-0.7690000000000001
0.4990000000000001
0.4209999999999994
0.902
-0.01200000000000001
1.27
-1.2630000000000001
-0.8520000000000001
-0.394
0.5269999999999992
0.4930000000000001
0.8180000000000001
0.21099999999999985
1.183
-0.897
0.22799999999999976
0.6579999999999999
0.46199999999999974
0.8980000000000006
0.009999999999999787
1.2690000000000001
-1.2519999999999998
-0.8150000000000001
-0.30600000000000005
0.6239999999999999
0.363
1.0030000000000001
-0.30000000000000004
1.1749999999999998
-1.022
-0.11100000000000021
0.6760000000000002
0.32699999999999996
1.053
-0.4560000000000004
1.0250000000000004
-0.609
0.7890000000000001
-0.05400000000000027
1.233
-1.1429999999999998
-0.4600000000000004
0.36099999999999977
0.6790000000000003
0.462
0.9049999999999998
-0.008000000000000007
1.271
-1.2650000000000001
-0.8600000000000001
-0.41500000000000004
0.5009999999999999
0.524
0.766
0.3360000000000003
1.0719999999999996
-0.5089999999999999
0.9590000000000001
-0.44099999999999984
1.016
-0.577
0.8380000000000001
-0.15700000000000003
1.217
-1.121
-0.3929999999999998
0.44799999999999995
0.6020000000000003
0.6280000000000001
0.629
0.6339999999999999
0.6259999999999999
0.642
0.61
0.6720000000000002
0.5510000000000002
0.7759999999999998
0.32299999999999995
1.0870000000000002
-0.5569999999999999
0.8920000000000003
-0.28000000000000025
1.157
-0.9600000000000001
0.058000000000000274
0.7070000000000003
0.31699999999999995
1.072
-0.5129999999999999
0.9530000000000003
-0.42500000000000004
1.033
-0.62
0.7709999999999999
-0.019000000000000128
1.231
-1.127
-0.408
0.42900000000000027
0.6199999999999992
0.591
0.6970000000000001
0.49700000000000033
0.864
0.10399999999999965
1.2440000000000007
-1.1349999999999998
-0.43000000000000016
0.40000000000000036
0.6469999999999999
0.5349999999999999
0.7929999999999999
0.27900000000000036
1.129
-0.7
0.6529999999999999
0.19399999999999995
1.1429999999999998
-0.771
0.51
0.4039999999999999
0.9239999999999999
-0.07500000000000018
1.2690000000000001
-1.279
-0.9080000000000001
-0.537
0.3240000000000003
0.6919999999999997
0.42600000000000016
0.9530000000000003
-0.14500000000000002
1.2570000000000006
-1.2550000000000003
-0.8260000000000001
-0.33199999999999985
0.597
0.4009999999999998
0.9540000000000006
-0.15500000000000003
1.2529999999999992
-1.2429999999999999
-0.7890000000000006
-0.2450000000000001
0.6799999999999999
0.2799999999999998
1.0939999999999999
-0.5920000000000001
0.8380000000000001
-0.15999999999999998
1.215
-1.1159999999999999
-0.379
0.46399999999999997
0.585
0.6589999999999998
0.5669999999999997
0.7480000000000002
0.387
1.015
-0.32499999999999973
1.157
-0.9699999999999998
0.02900000000000036
0.7080000000000002
0.30700000000000016
1.08
-0.5409999999999999
0.915
-0.333
1.1190000000000002
-0.8530000000000002
0.3179999999999996
0.6029999999999998
0.5869999999999997
0.698
0.4939999999999998
0.8680000000000001
0.09200000000000008
1.249
-1.155
-0.49200000000000005
0.3149999999999995
0.7130000000000001
0.382
1.0099999999999998
-0.31300000000000006
1.166
-0.996
-0.040000000000000036
0.6990000000000001
0.3039999999999998
1.08
-0.5420000000000003
0.9129999999999998
-0.32899999999999996
1.1229999999999998
-0.863
0.29499999999999993
0.6199999999999999
0.5510000000000002
0.7610000000000001
0.35499999999999976
1.0510000000000002
-0.441
1.0429999999999993
-0.6569999999999996
0.7090000000000005
0.09799999999999986
1.199
-0.9840000000000001
0.0039999999999995595
0.7050000000000001
0.30600000000000005
1.08
-0.5430000000000001
0.9119999999999999
-0.32699999999999996
1.1239999999999999
-0.867
0.28600000000000003
0.6259999999999994
0.5369999999999999
0.784
0.30200000000000005
1.108
-0.627
0.782
-0.04299999999999926
1.2319999999999998
-1.137
-0.44199999999999995
0.3860000000000001
0.6589999999999998
0.5070000000000006
0.8380000000000001
0.16900000000000048
1.2110000000000003
-1.0039999999999996
-0.0470000000000006
0.6960000000000002
0.30799999999999983
1.0760000000000005
-0.528
0.9319999999999995
-0.375
1.0830000000000002
-0.754
0.5289999999999999
0.3809999999999999
0.9549999999999998
-0.1629999999999998
1.249
-1.234
-0.7590000000000001
-0.17600000000000016
0.7290000000000001
0.20299999999999996
1.161
-0.8260000000000001
0.39299999999999996
0.536
0.7149999999999999
0.4440000000000002
0.9380000000000006
-0.1
1.268
-1.2800000000000002
-0.9120000000000001
-0.548
0.3059999999999998
0.7040000000000002
0.39800000000000013
0.9900000000000002
-0.2530000000000001
1.2069999999999999
-1.117
-0.384
0.45899999999999963
0.5900000000000003
0.6500000000000004
0.585
0.7150000000000003
0.4590000000000001
0.919
-0.044999999999999984
1.2729999999999997
-1.282
-0.9189999999999999
-0.5669999999999997
0.274
0.7250000000000001
0.347
1.048
-0.4350000000000005
1.0500000000000007
-0.6739999999999999
0.679
0.15199999999999925
1.1710000000000003
-0.8749999999999998
0.2809999999999997
0.627
0.5330000000000004
0.79
0.28499999999999925
1.1229999999999998
-0.681
0.6879999999999997
0.133
1.182
-0.9149999999999999
0.18200000000000005
0.6790000000000003
0.40900000000000025
0.9699999999999998
-0.19399999999999995
1.238
-1.205
-0.6599999999999999
0.028999999999999915
0.8010000000000002
0.11099999999999977
1.2229999999999999
-1.061
-0.20900000000000007
0.6200000000000001
0.3979999999999999
0.9639999999999995
-0.18100000000000005
1.243
-1.218
-0.7050000000000001
-0.06099999999999994
0.7829999999999999
0.12300000000000022
1.214
-1.0259999999999998
-0.11100000000000021
0.6749999999999999
0.32899999999999974
1.0509999999999997
-0.44700000000000006
1.0360000000000005
-0.6349999999999998
0.7459999999999998
0.031000000000000028
1.2220000000000004
-1.0819999999999999
-0.27300000000000013
0.5709999999999997
0.46199999999999974
0.8720000000000001
0.07300000000000018
1.254
-1.1809999999999996
-0.5749999999999997
0.18300000000000072
0.7810000000000006
0.20200000000000007
1.1770000000000005
-0.879
0.2719999999999998
0.633
0.5209999999999999
0.8090000000000002
0.24
1.162
-0.82
0.4079999999999995
0.5209999999999999
0.742
0.3859999999999999
1.013
-0.32199999999999995
1.1590000000000003
-0.976
0.0129999999999999
0.7069999999999999
0.30400000000000027
1.0819999999999999
-0.5489999999999999
0.903
-0.30600000000000005
1.14
-0.9100000000000001
0.18300000000000027
0.6799999999999997
0.40700000000000003
0.972
-0.19999999999999996
1.2350000000000003
-1.197
-0.635
0.07699999999999996
0.8010000000000002
0.12400000000000011
1.2190000000000003
-1.0429999999999997
-0.1559999999999997
0.6530000000000005
0.3560000000000003
1.019
-0.345
1.138
-0.9179999999999997
0.16099999999999992
0.6880000000000002
0.3860000000000001
0.9980000000000002
-0.28
1.1899999999999995
-1.0669999999999997
-0.2360000000000002
0.6019999999999999
0.4219999999999997
0.932
-0.08899999999999997
1.2679999999999998
-1.279
-0.9109999999999999
-0.5449999999999999
0.31099999999999994
0.701
0.405
0.9809999999999999
-0.22500000000000053
1.2229999999999999
-1.163
-0.526
0.26400000000000023
0.7449999999999999
0.30200000000000005
1.0959999999999999
-0.5899999999999999
0.8419999999999999
-0.16900000000000048
1.2119999999999997
-1.109
-0.3580000000000001
0.48799999999999955
0.5590000000000002
0.7089999999999996
0.4640000000000002
0.9109999999999999
-0.022999999999999687
1.2729999999999997
-1.274
-0.8909999999999996
-0.4929999999999999
0.3929999999999998
0.6359999999999997
0.552
0.7650000000000006
0.347
1.0610000000000002
-0.4730000000000003
1.0060000000000002
-0.5579999999999998
0.8659999999999997
-0.21799999999999997
1.194
-1.06
-0.21399999999999997
0.6179999999999999
0.4009999999999998
0.96
-0.16999999999999993
1.2470000000000003
-1.2289999999999999
-0.742
-0.14000000000000012
0.75
0.16999999999999993
1.184
-0.9129999999999998
0.18900000000000006
0.6760000000000002
0.41700000000000004
0.96
-0.16500000000000004
1.25
-1.2359999999999998
-0.765
-0.18900000000000006
0.7200000000000002
0.21699999999999986
1.1499999999999995
-0.7879999999999998
0.476
0.4460000000000006
0.864
0.08900000000000041
1.2479999999999998
-1.1540000000000001
-0.4910000000000001
0.31599999999999984
0.7130000000000005
0.3839999999999999
1.008
-0.30600000000000005
1.171
-1.0119999999999996
-0.08199999999999985
0.687
0.31499999999999995
1.0679999999999996
-0.501
0.968
-0.4630000000000001
0.9900000000000002
-0.512
0.9300000000000002
-0.3660000000000001
1.0919999999999996
-0.7789999999999999
0.478
0.44700000000000006
0.8640000000000001
0.08899999999999997
1.2480000000000002
-1.1540000000000001
-0.489
0.31999999999999984
0.71
0.3900000000000001
1.0
-0.28400000000000025
1.1870000000000003
-1.0579999999999998
-0.21000000000000008
0.621
0.39700000000000024
0.9649999999999999
-0.1849999999999996
1.2420000000000002
-1.2140000000000004
-0.6900000000000002
-0.030999999999999694
0.792
0.11299999999999999
1.2189999999999994
-1.048
-0.17199999999999993
0.6439999999999999
0.367
1.0039999999999996
-0.30200000000000005
1.1730000000000005
-1.0179999999999998
-0.09899999999999975
0.681
0.32100000000000006
1.06
-0.476
1.001
-0.546
0.883
-0.2549999999999999
1.174
-1.0050000000000003
-0.062000000000000055
0.6930000000000001
0.30899999999999994
1.074
-0.524
0.9390000000000001
-0.3900000000000001
1.0679999999999998
-0.7150000000000003
0.605
0.2730000000000006
1.077
-0.5429999999999997
0.9109999999999996
-0.3250000000000002
1.1259999999999994
-0.8719999999999999
0.27399999999999997
0.633
0.521
0.81
0.2370000000000001
1.1639999999999997
-0.8259999999999998
0.39400000000000013
0.5350000000000001
0.7169999999999996
0.44099999999999984
0.9429999999999996
-0.11400000000000077
1.265
-1.274
-0.8929999999999998
-0.5
0.383
0.645
0.5319999999999998
0.7970000000000002
0.2699999999999996
1.137
-0.729
0.5980000000000003
0.28100000000000014
1.069
-0.5149999999999997
0.9490000000000003
-0.41500000000000004
1.0430000000000001
-0.649
0.7239999999999998
0.07199999999999998
1.2100000000000002
-1.0269999999999997
-0.11499999999999999
0.6729999999999996
0.331
1.0490000000000004
-0.441
1.0430000000000001
-0.654
0.7140000000000004
0.08999999999999997
1.203
-0.998
-0.035
0.6990000000000001
0.30600000000000005
1.0789999999999997
-0.5370000000000004
0.92
-0.3460000000000001
1.109
-0.8240000000000003
0.381
0.5489999999999999
0.6920000000000002
0.4939999999999998
0.8650000000000002
0.10000000000000053
1.246
-1.143
-0.45399999999999974
0.3680000000000001
0.6739999999999999
0.4750000000000001
0.8860000000000001
0.04300000000000004
1.263
-1.221
-0.7090000000000001
-0.07099999999999995
0.7800000000000002
0.12699999999999978
1.2120000000000002
-1.0170000000000001
-0.08499999999999996
0.685
0.31799999999999984
1.064
-0.4889999999999999
0.9839999999999995
-0.5029999999999999
0.9409999999999998
-0.3900000000000001
1.0700000000000003
-0.718
0.5990000000000002
0.2829999999999999
1.0670000000000002
-0.5099999999999998
0.956
-0.43199999999999994
1.026
-0.6020000000000001
0.7999999999999999
-0.07600000000000007
1.2319999999999998
-1.147
-0.47299999999999986
0.34299999999999997
0.693
0.43000000000000016
0.9489999999999998
-0.13299999999999998
1.2599999999999998
-1.263
-0.855
-0.401
0.5179999999999998
0.504
0.8
0.256
1.148
-0.7690000000000001
0.516
0.39700000000000024
0.9340000000000002
-0.1030000000000002
1.266
-1.2729999999999997
-0.8890000000000001
-0.4870000000000001
0.4009999999999998
0.6289999999999996
0.5660000000000001
0.74
0.40399999999999997
0.9930000000000001
-0.2610000000000001
1.2030000000000003
-1.104
-0.3460000000000001
0.5009999999999999
0.5449999999999999
0.7350000000000003
0.40700000000000003
0.988
-0.2450000000000001
1.213
-1.1320000000000001
-0.43000000000000005
0.40100000000000025
0.645
0.5370000000000001
0.7900000000000005
0.28900000000000015
1.12
-0.671
0.7069999999999999
0.09999999999999998
1.1980000000000004
-0.9790000000000001
0.016999999999999904
0.7059999999999995
0.30800000000000005
1.0790000000000002
-0.5389999999999999
0.9180000000000001
-0.33999999999999986
1.113
-0.8370000000000006
0.35299999999999976
0.5739999999999998
0.645
0.5899999999999999
0.7060000000000002
0.48
0.8899999999999999
0.034999999999999254
1.2650000000000001
-1.2299999999999995
-0.7399999999999998
-0.1349999999999998
0.7530000000000001
0.16699999999999993
1.1870000000000003
-0.9220000000000002
0.16500000000000004
0.6849999999999996
0.39199999999999946
0.9899999999999998
-0.2549999999999999
1.206
-1.112
-0.369
0.47599999999999976
0.5730000000000002
0.6840000000000002
0.518
0.8300000000000001
0.19099999999999984
1.198
-0.951
0.09399999999999942
0.7019999999999995
0.3370000000000002
1.052
-0.44700000000000006
1.0359999999999996
-0.6359999999999997
0.7450000000000001
0.03300000000000014
1.2220000000000004
-1.08
-0.2669999999999999
0.5760000000000001
0.45500000000000007
0.883
0.04599999999999982
1.2620000000000005
-1.2159999999999997
-0.69
-0.030999999999999917
0.7919999999999998
0.11299999999999999
1.2200000000000002
-1.048
-0.172
0.6440000000000001
0.3680000000000003
1.004
-0.301
1.174
-1.021
-0.10599999999999998
0.6779999999999999
0.32500000000000007
1.056
-0.46399999999999997
1.0159999999999996
-0.5839999999999999
0.8279999999999998
-0.134
1.2229999999999999
-1.1350000000000002
-0.43500000000000005
0.394
0.6519999999999997
0.523
0.8120000000000003
0.23399999999999999
1.1669999999999998
-0.836
0.37099999999999955
0.5570000000000004
0.6779999999999999
0.524
0.819
0.2190000000000003
1.1789999999999998
-0.8799999999999994
0.2699999999999996
0.6340000000000003
0.5179999999999998
0.8139999999999996
0.22699999999999942
1.1720000000000002
-0.855
0.3280000000000003
0.593
0.6060000000000001
0.6640000000000001
0.5640000000000001
0.754
0.3719999999999999
1.032
-0.38000000000000034
1.1070000000000002
-0.8300000000000001
0.3680000000000001
0.5620000000000003
0.669
0.5420000000000003
0.7889999999999999
0.29100000000000004
1.1190000000000002
-0.6640000000000001
0.718
0.07899999999999974
1.2060000000000004
-1.014
-0.07800000000000007
0.6869999999999999
0.3150000000000004
1.067
-0.5
0.9710000000000001
-0.4690000000000003
0.9829999999999997
-0.4940000000000002
0.9540000000000002
-0.4209999999999998
1.0380000000000003
-0.6349999999999998
0.7479999999999998
0.027000000000000135
1.2230000000000003
-1.0870000000000002
-0.2869999999999999
0.5580000000000003
0.47700000000000004
0.849
0.13500000000000068
1.229
-1.0750000000000002
-0.24899999999999967
0.5909999999999997
0.4370000000000003
0.911
-0.03000000000000025
1.2720000000000002
-1.274
-0.8900000000000001
-0.4910000000000001
0.3949999999999996
0.6339999999999995
0.556
0.7570000000000001
0.3639999999999999
1.0419999999999998
-0.4119999999999999
1.0750000000000002
-0.7430000000000003
0.55
0.35299999999999976
0.99
-0.26700000000000035
1.197
-1.0879999999999999
-0.29700000000000015
0.5510000000000002
0.4870000000000001
0.8340000000000001
0.17300000000000004
1.2079999999999997
-0.9929999999999999
-0.016999999999999904
0.702
0.3050000000000006
1.08
-0.5410000000000001
0.9139999999999997
-0.33099999999999996
1.12
-0.8569999999999998
0.309
0.6100000000000003
0.5720000000000001
0.7239999999999998
0.43699999999999983
0.9499999999999993
-0.132
1.2599999999999998
-1.264
-0.859
-0.411
0.5060000000000002
0.518
0.7749999999999999
0.31400000000000006
1.0949999999999998
-0.5840000000000001
0.8500000000000001
-0.18799999999999972
1.206
-1.092
-0.30600000000000005
0.5409999999999999
0.4980000000000002
0.8150000000000004
0.219
1.1769999999999998
-0.874
0.2829999999999999
0.6260000000000001
0.5369999999999999
0.784
0.30000000000000004
1.109
-0.633
0.7719999999999994
-0.02299999999999991
1.2309999999999999
-1.1280000000000001
-0.41100000000000003
0.42599999999999993
0.6230000000000002
0.5840000000000001
0.71
0.4700000000000001
0.9039999999999999
-0.003
1.271
-1.263
-0.8520000000000003
-0.396
0.5250000000000004
0.49599999999999955
0.8130000000000002
0.22299999999999986
1.1740000000000004
-0.863
0.31000000000000005
0.607
0.577
0.7149999999999999
0.4570000000000003
0.9230000000000003
-0.053999999999999826
1.2730000000000001
-1.2839999999999998
-0.9249999999999998
-0.583
0.246
0.7399999999999998
0.30600000000000005
1.0910000000000002
-0.574
0.867
-0.2240000000000002
1.1900000000000004
-1.05
-0.18599999999999994
0.637
0.3769999999999998
0.9929999999999999
-0.266
1.1990000000000003
-1.0910000000000002
-0.30700000000000016
0.5410000000000001
0.498
0.815
0.2200000000000002
1.1769999999999998
-0.8730000000000002
0.2860000000000005
0.624
0.5409999999999999
0.7770000000000001
0.31600000000000006
1.093
-0.5790000000000006
0.859
-0.2070000000000003
1.1980000000000004
-1.071
-0.246
0.5940000000000003
0.43299999999999994
0.9159999999999999
-0.04600000000000026
1.272
-1.2790000000000001
-0.9079999999999999
-0.5370000000000001
0.32400000000000007
0.6920000000000002
0.4269999999999996
0.952
-0.14099999999999996
1.258
-1.2570000000000001
-0.8339999999999996
-0.3520000000000001
0.5760000000000001
0.4289999999999998
0.9150000000000003
-0.04299999999999993
1.2719999999999998
-1.278
-0.9039999999999999
-0.5269999999999999
0.34099999999999975
0.6799999999999997
0.45599999999999996
0.9129999999999998
-0.030999999999999694
1.2730000000000001
-1.277
-0.901
-0.5190000000000001
0.353
0.6699999999999999
0.478
0.8809999999999998
0.058000000000000274
1.259
-1.203
-0.649
0.049000000000000155
0.802
0.1140000000000001
1.222
-1.057
-0.19799999999999995
0.6280000000000001
0.3879999999999999
0.9770000000000001
-0.22099999999999964
1.225
-1.1670000000000003
-0.54
0.242
0.7560000000000002
0.27200000000000024
1.124
-0.6859999999999999
0.6790000000000003
0.1499999999999999
1.172
-0.8789999999999999
0.2699999999999996
0.6339999999999999
0.518
0.8139999999999996
0.2280000000000002
1.1719999999999997
-0.8539999999999999
0.3309999999999995
0.5899999999999999
0.6120000000000001
0.653
0.5860000000000003
0.7160000000000002
0.4590000000000005
0.9199999999999995
-0.04699999999999971
1.2729999999999997
-1.2820000000000003
-0.921
-0.5710000000000002
0.2669999999999999
0.7290000000000001
0.3360000000000003
1.061
-0.4740000000000002
1.0039999999999998
-0.553
0.8730000000000002
-0.23199999999999998
1.186
-1.04
-0.15799999999999992
0.6529999999999999
0.355
1.0189999999999997
-0.348
1.1360000000000001
-0.9119999999999999
0.17600000000000016
0.6829999999999998
0.3999999999999999
0.9809999999999999
-0.22799999999999998
1.222
-1.157
-0.5090000000000001
0.29000000000000004
0.7290000000000001
0.3420000000000005
1.0550000000000002
-0.45599999999999996
1.0249999999999995
-0.609
0.7879999999999998
-0.052999999999999936
1.233
-1.1429999999999998
-0.4590000000000001
0.3620000000000001
0.6789999999999998
0.46399999999999997
0.903
-0.0009999999999998899
1.271
-1.2609999999999997
-0.8450000000000002
-0.3780000000000001
0.5459999999999998
0.46899999999999986
0.855
0.11600000000000055
1.238
-1.11
-0.353
0.4929999999999999
0.554
0.7169999999999996
0.44599999999999995
0.9370000000000003
-0.09600000000000009
1.2679999999999998
-1.2810000000000001
-0.9159999999999999
-0.5590000000000002
0.28800000000000026
0.7160000000000002
0.3680000000000001
1.0259999999999998
-0.362
1.124
-0.877
0.2610000000000001
0.6420000000000003
0.5019999999999998
0.8400000000000003
0.1639999999999997
1.2140000000000004
-1.0149999999999997
-0.07899999999999996
0.6869999999999998
0.31599999999999984
1.0659999999999998
-0.496
0.9749999999999996
-0.47899999999999987
0.971
-0.46299999999999986
0.991
-0.5130000000000003
0.9289999999999998
-0.3620000000000001
1.0950000000000002
-0.788
0.4590000000000001
0.4690000000000001
0.8299999999999996
0.17700000000000005
1.205
-0.9790000000000001
0.019000000000000128
0.7060000000000001
0.30899999999999994
1.0780000000000003
-0.536
0.9219999999999999
-0.3500000000000001
1.105
-0.8139999999999996
