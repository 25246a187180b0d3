student version q1 q2 q3 q4 q5
p01     x       A  B  C  B  A
p02     x       A  B  C  D  C
p03     x       A  B  A  D  C
p04     x       A  B  C  D  C
p05     x       A  B  D  A  D
p06     x       A  B  A  D  C
p07     x       A  A  C  B  D
p08     x       A  B  A  D  D
p09     x       A  C  A  A  D
p10     x       A  D  A  A  A
p11     x       A  B  C  A  C
p12     x       A  B  D  A  C
p13     x       A  B  B  B  C
p14     x       A  B  C  D  C
p15     x       A  B  C  D  C
p16     x       A  B  A  A  C
p17     x       B  A  B  B  D
p18     x       B  A  C  C  C
p19     x       A  B  D  D  C
p20     x       A  B  C  D  C
p21     x       D  A  D  C  B
p22     x       A  B  B  D  C
p23     x       D  A  D  B  A
p24     x       A  C  D  B  C
p25     x       A  B  C  D  C
p26     x       A  B  A  D  D
p27     x       A  B  C  B  C
p28     x       A  A  D  B  A
p29     x       A  B  C  D  C
p30     x       B  B  B  B  C
