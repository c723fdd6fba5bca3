loop,time,station,backsight,intermediate,foresight
1,08:00,BM 12A,1.5230,,
1,08:15,church step,,0.5210,
1,08:30,,1.1045,,1.8870
1,08:45,Mill Bridge,1.6320,,1.4410
1,09:00,bm12a,,,0.9275
2,10:00,Benchmark 12 A,1.4875,,
2,10:20,Ch Step,0.6120,,0.4790
2,10:40,MILL BRIDGE,1.7710,,2.3255
2,11:00,BM 12A,,,1.0690
