benchmark,build,boot,run,iteration,seconds
exec,1,1,1,1,0.6705
exec,1,1,1,2,0.4256
exec,1,1,1,3,0.4213
exec,1,1,1,4,0.4213
exec,1,1,1,5,0.4286
exec,1,1,1,6,0.4227
exec,1,1,2,1,0.6760
exec,1,1,2,2,0.4238
exec,1,1,2,3,0.4199
exec,1,1,2,4,0.4220
exec,1,1,2,5,0.4168
exec,1,1,2,6,0.4188
exec,1,2,1,1,0.6594
exec,1,2,1,2,0.4117
exec,1,2,1,3,0.4164
exec,1,2,1,4,0.4166
exec,1,2,1,5,0.4161
exec,1,2,1,6,0.4174
exec,1,2,2,1,0.6671
exec,1,2,2,2,0.4180
exec,1,2,2,3,0.4197
exec,1,2,2,4,0.4144
exec,1,2,2,5,0.4159
exec,1,2,2,6,0.4104
exec,1,3,1,1,0.6574
exec,1,3,1,2,0.4194
exec,1,3,1,3,0.4083
exec,1,3,1,4,0.4184
exec,1,3,1,5,0.4168
exec,1,3,1,6,0.4146
exec,1,3,2,1,0.6751
exec,1,3,2,2,0.4236
exec,1,3,2,3,0.4194
exec,1,3,2,4,0.4181
exec,1,3,2,5,0.4181
exec,1,3,2,6,0.4168
exec,1,4,1,1,0.6755
exec,1,4,1,2,0.4123
exec,1,4,1,3,0.4149
exec,1,4,1,4,0.4154
exec,1,4,1,5,0.4116
exec,1,4,1,6,0.4250
exec,1,4,2,1,0.6639
exec,1,4,2,2,0.4141
exec,1,4,2,3,0.4215
exec,1,4,2,4,0.4092
exec,1,4,2,5,0.4195
exec,1,4,2,6,0.4134
fork,1,1,1,1,0.2403
fork,1,1,1,2,0.1480
fork,1,1,1,3,0.1493
fork,1,1,1,4,0.1498
fork,1,1,1,5,0.1516
fork,1,1,1,6,0.1465
fork,1,1,2,1,0.2430
fork,1,1,2,2,0.1501
fork,1,1,2,3,0.1511
fork,1,1,2,4,0.1502
fork,1,1,2,5,0.1527
fork,1,1,2,6,0.1510
fork,1,2,1,1,0.2390
fork,1,2,1,2,0.1494
fork,1,2,1,3,0.1485
fork,1,2,1,4,0.1521
fork,1,2,1,5,0.1473
fork,1,2,1,6,0.1453
fork,1,2,2,1,0.2392
fork,1,2,2,2,0.1501
fork,1,2,2,3,0.1494
fork,1,2,2,4,0.1495
fork,1,2,2,5,0.1501
fork,1,2,2,6,0.1508
fork,1,3,1,1,0.2425
fork,1,3,1,2,0.1499
fork,1,3,1,3,0.1481
fork,1,3,1,4,0.1520
fork,1,3,1,5,0.1502
fork,1,3,1,6,0.1485
fork,1,3,2,1,0.2386
fork,1,3,2,2,0.1478
fork,1,3,2,3,0.1475
fork,1,3,2,4,0.1472
fork,1,3,2,5,0.1482
fork,1,3,2,6,0.1501
fork,1,4,1,1,0.2391
fork,1,4,1,2,0.1487
fork,1,4,1,3,0.1496
fork,1,4,1,4,0.1501
fork,1,4,1,5,0.1484
fork,1,4,1,6,0.1484
fork,1,4,2,1,0.2369
fork,1,4,2,2,0.1503
fork,1,4,2,3,0.1511
fork,1,4,2,4,0.1497
fork,1,4,2,5,0.1492
fork,1,4,2,6,0.1491
mmap,1,1,1,1,1.2468
mmap,1,1,1,2,0.7764
mmap,1,1,1,3,0.7790
mmap,1,1,1,4,0.7717
mmap,1,1,1,5,0.7841
mmap,1,1,1,6,0.7821
mmap,1,1,2,1,1.2256
mmap,1,1,2,2,0.7806
mmap,1,1,2,3,0.7878
mmap,1,1,2,4,0.7760
mmap,1,1,2,5,0.7776
mmap,1,1,2,6,0.7771
mmap,1,2,1,1,1.3063
mmap,1,2,1,2,0.8082
mmap,1,2,1,3,0.8161
mmap,1,2,1,4,0.8103
mmap,1,2,1,5,0.8087
mmap,1,2,1,6,0.8007
mmap,1,2,2,1,1.2947
mmap,1,2,2,2,0.8151
mmap,1,2,2,3,0.8124
mmap,1,2,2,4,0.8064
mmap,1,2,2,5,0.8135
mmap,1,2,2,6,0.8172
mmap,1,3,1,1,1.2690
mmap,1,3,1,2,0.8008
mmap,1,3,1,3,0.7991
mmap,1,3,1,4,0.7897
mmap,1,3,1,5,0.7980
mmap,1,3,1,6,0.7926
mmap,1,3,2,1,1.2841
mmap,1,3,2,2,0.7999
mmap,1,3,2,3,0.7900
mmap,1,3,2,4,0.7951
mmap,1,3,2,5,0.7978
mmap,1,3,2,6,0.7905
mmap,1,4,1,1,1.2612
mmap,1,4,1,2,0.8018
mmap,1,4,1,3,0.8045
mmap,1,4,1,4,0.8030
mmap,1,4,1,5,0.7911
mmap,1,4,1,6,0.8018
mmap,1,4,2,1,1.2776
mmap,1,4,2,2,0.7987
mmap,1,4,2,3,0.7962
mmap,1,4,2,4,0.7899
mmap,1,4,2,5,0.7910
mmap,1,4,2,6,0.8003
