student version k1 k2 u1 l1
p01     upper   B  C  C  .
p02     lower   B  A  .  D
p03     lower   B  D  .  D
p04     lower   B  A  .  D
p05     lower   B  B  .  C
p06     upper   B  C  A  .
p07     upper   B  C  B  .
p08     upper   B  C  A  .
p09     lower   C  A  .  C
p10     lower   A  D  .  D
p11     lower   A  C  .  D
p12     upper   B  C  A  .
p13     upper   B  C  C  .
p14     upper   B  C  C  .
p15     lower   B  A  .  D
p16     lower   B  D  .  D
p17     upper   B  C  B  .
p18     upper   B  C  A  .
p19     lower   B  B  .  D
p20     upper   B  C  C  .
p21     upper   B  C  B  .
p22     upper   B  C  B  .
