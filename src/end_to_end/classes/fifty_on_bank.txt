student version k1 k2 n1 n2 n3
p01     x       C  D  D  C  A
p02     x       B  C  A  C  B
p03     x       B  C  A  D  B
p04     x       B  C  A  D  C
p05     x       B  A  C  B  A
p06     x       C  D  A  D  C
p07     x       B  C  A  D  A
p08     x       B  B  A  D  B
p09     x       B  C  A  A  B
p10     x       B  C  B  A  A
p11     x       B  C  A  A  B
p12     x       D  C  B  D  D
p13     x       A  A  C  B  B
p14     x       B  A  A  C  D
p15     x       A  B  D  A  D
p16     x       A  B  D  D  B
p17     x       B  C  A  D  B
p18     x       B  C  A  A  B
p19     x       C  A  B  B  A
p20     x       B  D  B  B  D
p21     x       D  C  A  C  B
p22     x       B  A  D  A  A
p23     x       B  D  C  C  A
p24     x       C  A  A  C  B
p25     x       B  C  A  D  B
p26     x       B  D  A  D  A
p27     x       B  A  D  C  C
p28     x       B  C  A  A  B
p29     x       C  B  A  D  B
p30     x       A  B  A  A  B
p31     x       D  B  B  B  C
p32     x       B  D  A  C  B
p33     x       A  B  A  D  A
p34     x       B  C  A  B  B
p35     x       B  C  A  B  D
p36     x       B  B  A  D  B
p37     x       B  C  A  C  A
p38     x       B  A  A  C  C
p39     x       C  D  C  C  A
p40     x       B  D  B  D  A
p41     x       B  C  A  D  B
p42     x       B  D  A  D  A
p43     x       A  D  A  D  B
p44     x       B  D  C  C  B
p45     x       B  D  A  C  B
p46     x       B  D  A  D  B
p47     x       B  D  A  C  D
p48     x       D  D  A  D  B
p49     x       C  C  A  D  B
p50     x       C  A  A  B  .
