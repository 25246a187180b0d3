student version old n1 n2 n3 n4
s0      v       C   A  B  C  D
s1      v       B   A  B  C  D
s2      v       A   D  A  A  C
s3      v       C   C  B  B  B
s4      v       C   C  B  A  C
s5      v       C   A  B  C  D
s6      v       B   B  D  A  B
s7      v       D   A  B  C  C
s8      v       C   A  B  C  D
s9      v       A   A  B  A  A
s10     v       B   B  A  C  A
s11     v       B   A  B  C  B
s12     v       B   A  D  D  C
s13     v       D   A  B  B  B
s14     v       C   D  C  D  C
s15     v       B   A  D  D  C
s16     v       B   A  B  C  D
s17     v       C   A  C  C  D
s18     v       C   A  B  C  A
s19     v       C   A  A  C  B
s20     v       A   A  A  B  A
s21     v       C   C  D  C  C
s22     v       C   A  B  B  D
s23     v       C   A  B  A  D
s24     v       D   D  D  D  B
s25     v       C   B  C  C  D
s26     v       C   A  B  C  D
s27     v       C   A  B  C  D
s28     v       A   A  B  B  A
s29     v       C   A  B  A  B
s30     v       A   A  B  C  D
s31     v       C   D  C  A  A
s32     v       C   A  B  C  A
s33     v       C   A  B  B  B
s34     v       C   B  A  D  C
s35     v       C   A  B  C  B
s36     v       B   A  B  D  B
s37     v       C   A  B  D  B
s38     v       D   A  B  C  C
s39     v       C   A  B  C  D
s40     v       C   A  C  C  D
s41     v       A   A  B  C  B
s42     v       C   D  A  D  C
s43     v       C   A  A  A  B
s44     v       C   C  D  A  A
s45     v       B   B  D  D  C
s46     v       A   A  C  D  C
s47     v       A   A  A  B  C
s48     v       B   D  C  B  B
s49     v       A   A  B  A  C
s50     v       D   C  A  B  A
s51     v       C   A  B  D  D
s52     v       B   A  B  A  B
s53     v       C   A  B  C  A
s54     v       C   A  B  C  D
