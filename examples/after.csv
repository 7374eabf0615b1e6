benchmark,build,boot,run,iteration,seconds
exec,1,1,1,1,0.6743
exec,1,1,1,2,0.4188
exec,1,1,1,3,0.4277
exec,1,1,1,4,0.4199
exec,1,1,1,5,0.4269
exec,1,1,1,6,0.4129
exec,1,1,2,1,0.6694
exec,1,1,2,2,0.4172
exec,1,1,2,3,0.4140
exec,1,1,2,4,0.4149
exec,1,1,2,5,0.4087
exec,1,1,2,6,0.4130
exec,1,2,1,1,0.6741
exec,1,2,1,2,0.4185
exec,1,2,1,3,0.4196
exec,1,2,1,4,0.4160
exec,1,2,1,5,0.4169
exec,1,2,1,6,0.4187
exec,1,2,2,1,0.6760
exec,1,2,2,2,0.4153
exec,1,2,2,3,0.4246
exec,1,2,2,4,0.4149
exec,1,2,2,5,0.4218
exec,1,2,2,6,0.4156
exec,1,3,1,1,0.6778
exec,1,3,1,2,0.4248
exec,1,3,1,3,0.4202
exec,1,3,1,4,0.4188
exec,1,3,1,5,0.4155
exec,1,3,1,6,0.4264
exec,1,3,2,1,0.6703
exec,1,3,2,2,0.4208
exec,1,3,2,3,0.4276
exec,1,3,2,4,0.4151
exec,1,3,2,5,0.4217
exec,1,3,2,6,0.4196
exec,1,4,1,1,0.6661
exec,1,4,1,2,0.4205
exec,1,4,1,3,0.4229
exec,1,4,1,4,0.4230
exec,1,4,1,5,0.4148
exec,1,4,1,6,0.4178
exec,1,4,2,1,0.6654
exec,1,4,2,2,0.4156
exec,1,4,2,3,0.4230
exec,1,4,2,4,0.4213
exec,1,4,2,5,0.4200
exec,1,4,2,6,0.4246
fork,1,1,1,1,0.2195
fork,1,1,1,2,0.1371
fork,1,1,1,3,0.1377
fork,1,1,1,4,0.1374
fork,1,1,1,5,0.1375
fork,1,1,1,6,0.1375
fork,1,1,2,1,0.2202
fork,1,1,2,2,0.1391
fork,1,1,2,3,0.1386
fork,1,1,2,4,0.1376
fork,1,1,2,5,0.1388
fork,1,1,2,6,0.1370
fork,1,2,1,1,0.2213
fork,1,2,1,2,0.1392
fork,1,2,1,3,0.1398
fork,1,2,1,4,0.1398
fork,1,2,1,5,0.1398
fork,1,2,1,6,0.1386
fork,1,2,2,1,0.2230
fork,1,2,2,2,0.1391
fork,1,2,2,3,0.1377
fork,1,2,2,4,0.1398
fork,1,2,2,5,0.1390
fork,1,2,2,6,0.1377
fork,1,3,1,1,0.2189
fork,1,3,1,2,0.1382
fork,1,3,1,3,0.1360
fork,1,3,1,4,0.1378
fork,1,3,1,5,0.1363
fork,1,3,1,6,0.1386
fork,1,3,2,1,0.2213
fork,1,3,2,2,0.1364
fork,1,3,2,3,0.1377
fork,1,3,2,4,0.1391
fork,1,3,2,5,0.1386
fork,1,3,2,6,0.1361
fork,1,4,1,1,0.2226
fork,1,4,1,2,0.1411
fork,1,4,1,3,0.1383
fork,1,4,1,4,0.1394
fork,1,4,1,5,0.1407
fork,1,4,1,6,0.1410
fork,1,4,2,1,0.2216
fork,1,4,2,2,0.1378
fork,1,4,2,3,0.1402
fork,1,4,2,4,0.1381
fork,1,4,2,5,0.1396
fork,1,4,2,6,0.1383
mmap,1,1,1,1,1.3403
mmap,1,1,1,2,0.8342
mmap,1,1,1,3,0.8344
mmap,1,1,1,4,0.8322
mmap,1,1,1,5,0.8366
mmap,1,1,1,6,0.8357
mmap,1,1,2,1,1.3283
mmap,1,1,2,2,0.8453
mmap,1,1,2,3,0.8348
mmap,1,1,2,4,0.8420
mmap,1,1,2,5,0.8416
mmap,1,1,2,6,0.8273
mmap,1,2,1,1,1.2438
mmap,1,2,1,2,0.7804
mmap,1,2,1,3,0.7782
mmap,1,2,1,4,0.7808
mmap,1,2,1,5,0.7722
mmap,1,2,1,6,0.7792
mmap,1,2,2,1,1.2388
mmap,1,2,2,2,0.7592
mmap,1,2,2,3,0.7797
mmap,1,2,2,4,0.7765
mmap,1,2,2,5,0.7631
mmap,1,2,2,6,0.7696
mmap,1,3,1,1,1.3003
mmap,1,3,1,2,0.8216
mmap,1,3,1,3,0.8128
mmap,1,3,1,4,0.8062
mmap,1,3,1,5,0.8083
mmap,1,3,1,6,0.8175
mmap,1,3,2,1,1.3025
mmap,1,3,2,2,0.8153
mmap,1,3,2,3,0.8125
mmap,1,3,2,4,0.8152
mmap,1,3,2,5,0.8075
mmap,1,3,2,6,0.8086
mmap,1,4,1,1,1.2574
mmap,1,4,1,2,0.7924
mmap,1,4,1,3,0.7891
mmap,1,4,1,4,0.7868
mmap,1,4,1,5,0.7970
mmap,1,4,1,6,0.7990
mmap,1,4,2,1,1.2892
mmap,1,4,2,2,0.8030
mmap,1,4,2,3,0.8037
mmap,1,4,2,4,0.7930
mmap,1,4,2,5,0.7872
mmap,1,4,2,6,0.8005
