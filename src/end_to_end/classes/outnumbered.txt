student version s1 a1 a2 b1 b2
p01     a       A  B  C  .  .
p02     a       D  C  D  .  .
p03     a       D  B  C  .  .
p04     a       C  B  B  .  .
p05     a       A  B  B  .  .
p06     a       D  B  A  .  .
p07     a       A  B  D  .  .
p08     a       C  D  B  .  .
p09     a       C  B  D  .  .
p10     a       D  C  B  .  .
p11     a       C  C  D  .  .
p12     b       D  .  .  D  C
p13     b       D  .  .  D  C
p14     b       D  .  .  C  D
p15     b       C  .  .  D  D
p16     b       C  .  .  A  B
p17     b       A  .  .  D  A
p18     b       A  .  .  D  B
p19     b       A  .  .  D  A
p20     b       A  .  .  A  B
p21     b       A  .  .  B  A
p22     a-late  B  B  A  .  .
p23     a-late  B  A  D  .  .
p24     a-late  D  B  C  .  .
p25     a-late  A  B  B  .  .
p26     a-late  D  B  A  .  .
p27     a-late  A  B  A  .  .
p28     a-late  C  C  B  .  .
p29     b-late  A  .  .  D  B
p30     b-late  A  .  .  D  A
p31     b-late  A  .  .  C  B
p32     b-late  A  .  .  D  A
p33     b-late  D  .  .  D  C
p34     b-late  B  .  .  D  B
