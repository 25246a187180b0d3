student version s1 a1 a2 b1 b2 k1 k2 n1
p01     a       D  D  C  .  .  .  .  .
p02     a       B  A  B  .  .  .  .  .
p03     a       A  B  B  .  .  .  .  .
p04     a       C  B  A  .  .  .  .  .
p05     a       A  A  A  .  .  .  .  .
p06     a       B  C  A  .  .  .  .  .
p07     a       D  C  B  .  .  .  .  .
p08     a       B  B  D  .  .  .  .  .
p09     a       B  C  B  .  .  .  .  .
p10     a       A  A  C  .  .  .  .  .
p11     resit   C  .  .  D  C  .  .  .
p12     resit   A  .  .  B  A  .  .  .
p13     resit   A  .  .  D  C  .  .  .
p14     solo    .  .  .  .  .  B  C  D
p15     solo    .  .  .  .  .  B  B  D
p16     solo    .  .  .  .  .  A  C  B
p17     solo    .  .  .  .  .  D  C  D
