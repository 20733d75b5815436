time;volts
0;-0.727970
1;0.579108
2;0.312097
3;1.037366
4;-0.412950
5;1.072471
6;-0.734156
7;0.567163
8;0.329410
9;1.018234
10;-0.352697
11;1.131317
12;-0.897639
13;0.211336
14;0.668180
15;0.438350
16;0.931442
17;-0.083114
18;1.269762
19;-1.282147
20;-0.920532
21;-0.570974
22;0.267425
23;0.728585
24;0.337057
25;1.059525
26;-0.470514
27;1.007921
28;-0.563420
29;0.857958
30;-0.199554
31;1.201637
32;-1.081369
33;-0.276612
34;0.568469
35;0.464596
36;0.868351
37;0.083732
38;1.250690
39;-1.164795
40;-0.524239
41;0.265804
42;0.743816
43;0.305175
44;1.092760
45;-0.580222
46;0.856507
47;-0.201114
48;1.200327
49;-1.077432
50;-0.265107
51;0.578376
52;0.452142
53;0.887308
54;0.033402
55;1.264630
56;-1.228986
57;-0.735179
58;-0.125378
59;0.757439
60;0.159188
61;1.191755
62;-0.940635
63;0.118815
64;0.698046
65;0.353470
66;1.034496
67;-0.392215
68;1.094983
69;-0.796247
70;0.440881
71;0.488999
72;0.797496
73;0.256301
74;1.147283
75;-0.765870
76;0.523006
77;0.387290
78;0.946911
79;-0.139109
80;1.256981
81;-1.253736
82;-0.823501
83;-0.325537
84;0.604586
85;0.390606
86;0.967774
87;-0.194039
88;1.237621
89;-1.202599
90;-0.653455
91;0.041415
92;0.801562
93;0.112922
94;1.222617
95;-1.058832
96;-0.202790
97;0.624777
98;0.392678
99;0.971559
100;-0.203695
101;1.233380
102;-1.190823
103;-0.615271
104;0.112771
105;0.797614
106;0.143167
107;1.210589
108;-1.008785
109;-0.061529
110;0.692064
111;0.311007
112;1.072204
113;-0.516167
114;0.948661
115;-0.414791
116;1.043726
117;-0.649546
118;0.722444
119;0.074442
120;1.208975
121;-1.023936
122;-0.105130
123;0.677346
124;0.326144
125;1.054285
126;-0.458282
127;1.022255
128;-0.600491
129;0.801851
130;-0.080298
131;1.231528
132;-1.147416
133;-0.473732
134;0.341585
135;0.694528
136;0.427158
137;0.952909
138;-0.143101
139;1.257203
140;-1.255715
141;-0.830387
142;-0.342075
143;0.587062
144;0.414878
145;0.935145
146;-0.099831
147;1.266591
148;-1.275902
149;-0.899120
150;-0.514554
151;0.359592
152;0.664605
153;0.489498
154;0.863930
155;0.101925
156;1.244635
157;-1.138184
158;-0.440256
159;0.387189
160;0.658042
161;0.509930
162;0.833372
163;0.180666
164;1.204315
165;-0.976326
166;0.026797
167;0.706097
168;0.310037
169;1.077257
170;-0.531664
171;0.927444
172;-0.363713
173;1.093031
174;-0.781717
175;0.472395
176;0.453065
177;0.854344
178;0.114055
179;1.238091
180;-1.111800
181;-0.359112
182;0.485914
183;0.561709
184;0.704050
185;0.474553
186;0.895934
187;0.018588
188;1.268297
189;-1.246430
190;-0.794535
191;-0.257729
192;0.668646
193;0.296759
194;1.077301
195;-0.535781
196;0.921304
197;-0.349057
198;1.105814
199;#N/A
200;0.398009
201;0.533223
202;0.721345
203;0.431493
204;0.955743
205;-0.149375
206;1.255485
207;-1.251551
208;-0.816288
209;-0.308322
210;0.622026
211;0.365820
212;0.999254
213;-0.288165
214;1.183521
215;-1.047461
216;-0.180989
217;0.639902
218;0.372439
219;0.997775
220;-0.282045
221;1.187963
222;-1.060374
223;-0.217760
224;0.615501
225;0.404294
226;0.955815
227;-0.157726
228;1.251916
229;-1.241528
230;-0.782375
231;-0.229414
232;0.691605
233;0.261532
234;1.111723
235;-0.651838
236;0.738666
237;0.040569
238;1.219296
239;-1.069184
240;-0.234627
241;0.602175
242;0.421951
243;0.931392
244;-0.087903
245;1.268600
246;-1.279455
247;-0.911228
248;-0.546307
249;0.308799
250;0.702608
251;0.401518
252;0.985079
253;-0.238077
254;1.216171
255;-1.142123
256;-0.461371
257;0.359355
258;0.680799
259;0.458925
260;0.909383
261;-0.020091
262;1.272250
263;-1.272095
264;-0.883840
265;-0.475270
266;0.418614
267;0.612086
268;0.601075
269;0.677818
270;0.537109
271;0.799464
272;0.266332
273;1.140533
274;-0.741243
275;0.572942
276;0.318060
277;1.030255
278;-0.390578
279;1.095505
280;-0.797356
281;0.438563
282;0.491520
283;0.793340
284;0.266313
285;1.138711
286;-0.735433
287;0.584407
288;0.301226
289;1.048290
290;-0.448109
291;1.033364
292;-0.629411
293;0.755388
294;0.012322
295;1.226404
296;-1.101996
297;-0.332232
298;0.514872
299;0.529200
