student version n1 n2 n3 n4 n5 n6
s0      w       B  C  B  D  A  B
s1      w       A  A  C  A  C  D
s2      w       A  B  C  B  C  B
s3      w       C  D  C  B  A  B
s4      w       A  B  C  D  A  B
s5      w       A  B  A  D  A  C
s6      w       A  A  C  D  B  A
s7      w       A  B  C  B  A  B
s8      w       A  C  D  D  A  C
s9      w       D  B  C  D  A  B
s10     w       A  C  C  D  A  B
s11     w       D  B  A  C  C  B
s12     w       C  C  D  C  D  C
s13     w       A  B  C  A  A  C
s14     w       A  B  C  B  A  B
s15     w       A  B  A  C  C  D
s16     w       A  A  C  C  B  C
s17     w       A  B  C  D  A  B
s18     w       A  D  C  D  A  B
s19     w       A  D  B  A  C  D
s20     w       A  B  C  B  A  C
s21     w       A  B  C  D  A  B
s22     w       A  B  D  A  A  B
s23     w       A  A  C  D  A  D
s24     w       A  D  C  B  B  D
s25     w       A  D  B  B  C  A
s26     w       A  D  B  D  A  C
s27     w       A  B  C  D  A  B
s28     w       A  B  C  A  A  D
s29     w       A  B  C  D  A  A
s30     w       A  A  C  C  D  C
s31     w       A  B  C  B  A  B
s32     w       A  B  C  C  A  C
s33     w       D  B  C  B  A  D
s34     w       A  A  D  D  A  A
s35     w       A  B  C  B  A  A
s36     w       B  D  C  B  B  C
s37     w       A  B  C  D  B  B
s38     w       B  A  C  D  A  B
s39     w       B  B  C  D  A  B
s40     w       C  A  B  D  A  A
s41     w       A  B  C  A  A  B
s42     w       A  C  C  B  A  A
s43     w       A  D  D  B  A  B
s44     w       A  A  C  B  A  D
s45     w       A  B  C  D  A  B
s46     w       A  B  C  D  A  B
s47     w       B  A  C  D  B  B
s48     w       A  B  C  D  A  A
s49     w       A  B  B  D  A  .
s50     w       A  A  C  D  .  .
s51     w       D  A  D  C  .  .
s52     w       A  B  A  A  .  .
s53     w       A  C  C  C  .  .
s54     w       A  B  C  B  .  .
s55     w       A  B  C  B  .  .
s56     w       A  B  D  A  .  .
s57     w       A  B  C  D  .  .
s58     w       A  B  B  A  .  .
s59     w       A  B  D  C  .  .
