mark,height
BM 12,98.4120
BM 12A,100.0000
BM 12B,101.5375
Church Step,
Mill Bridge,
