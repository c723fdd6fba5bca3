loop,time,station,backsight,intermediate,foresight
3,08:00,Mill Bridge,1.8520,,
3,08:20,,2.1040,,0.9310
3,08:40,BM 12B,,,0.7825
