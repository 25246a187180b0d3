student version s1 s2 s3 l1 l2 l3 u1 u2 u3
p01     lower   D  D  C  C  C  A  .  .  .
p02     lower   A  A  A  C  D  A  .  .  .
p03     lower   B  A  D  C  D  B  .  .  .
p04     upper   A  B  A  .  .  .  D  A  B
p05     lower   D  B  B  C  D  A  .  .  .
p06     upper   A  B  D  .  .  .  C  C  B
p07     lower   B  D  B  A  B  B  .  .  .
p08     upper   A  B  C  .  .  .  D  A  D
p09     upper   A  C  C  .  .  .  D  A  A
p10     lower   A  C  A  C  A  A  .  .  .
p11     lower   D  C  B  C  D  D  .  .  .
p12     lower   A  D  D  B  D  C  .  .  .
p13     upper   A  B  A  .  .  .  D  A  B
p14     lower   D  D  B  C  D  A  .  .  .
p15     lower   A  A  B  D  D  A  .  .  .
p16     upper   A  B  C  .  .  .  D  A  C
p17     upper   A  B  B  .  .  .  D  A  B
p18     upper   A  B  D  .  .  .  D  C  D
p19     upper   A  A  C  .  .  .  D  A  B
p20     upper   A  B  C  .  .  .  D  A  C
p21     upper   A  B  C  .  .  .  B  B  B
