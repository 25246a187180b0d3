student version d1 d2 d3 d4 d5 d6 d7
s0      v       B  B  B  A  A  A  C
s1      v       C  B  D  B  A  C  C
s2      v       A  A  D  C  A  B  B
s3      v       A  B  C  D  A  B  C
s4      v       C  B  C  C  D  A  C
s5      v       A  B  C  D  A  B  C
s6      v       A  B  C  D  A  B  C
s7      v       B  A  B  B  B  A  B
s8      v       A  B  B  A  C  D  C
s9      v       A  B  A  D  A  B  C
s10     v       C  B  B  D  A  B  C
s11     v       A  C  C  C  C  D  C
s12     v       D  B  D  D  D  C  C
s13     v       A  B  C  D  A  B  C
s14     v       C  B  B  A  B  A  A
s15     v       C  C  D  C  D  A  C
s16     v       B  B  B  C  A  A  B
s17     v       A  B  C  D  A  B  C
s18     v       C  B  C  B  B  D  C
s19     v       B  C  A  C  B  D  C
s20     v       A  B  C  D  B  B  B
s21     v       A  C  D  D  D  D  B
s22     v       A  B  C  B  A  B  C
s23     v       C  A  D  B  A  C  C
s24     v       A  B  C  D  A  B  C
s25     v       D  B  C  A  A  D  D
s26     v       D  A  A  A  A  D  A
s27     v       A  B  C  D  A  C  C
s28     v       C  A  A  B  A  D  A
s29     v       A  B  C  D  A  D  C
s30     v       D  B  C  D  A  C  C
s31     v       A  B  D  C  A  A  D
s32     v       B  B  C  A  C  C  A
s33     v       A  B  A  D  A  D  C
s34     v       A  B  C  D  A  B  C
s35     v       A  D  D  A  B  D  B
s36     v       A  D  C  D  A  B  C
s37     v       A  B  C  D  A  B  C
s38     v       A  B  C  D  A  D  C
s39     v       A  B  C  C  B  C  D
s40     v       A  B  C  D  A  B  A
s41     v       A  B  C  D  A  B  C
s42     v       A  B  D  D  C  C  C
s43     v       A  B  D  D  A  A  C
s44     v       C  B  D  C  B  B  C
s45     v       A  B  D  C  D  A  B
s46     v       A  B  C  A  D  A  D
s47     v       A  B  C  D  B  B  C
s48     v       A  B  C  D  C  B  D
s49     v       A  B  C  D  A  B  C
s50     v       B  B  A  C  A  B  C
s51     v       D  B  B  B  B  A  C
s52     v       C  B  B  B  C  D  B
s53     v       A  B  C  B  A  B  C
s54     v       A  B  C  D  A  C  C
s55     v       A  B  C  D  A  B  C
s56     v       A  B  C  D  A  A  C
s57     v       C  B  C  D  A  C  C
s58     v       A  B  C  B  A  B  C
s59     v       A  B  C  B  B  A  C
s60     v       B  D  B  A  C  D  D
s61     v       D  B  A  D  A  A  C
s62     v       A  B  B  C  A  A  D
s63     v       B  D  A  C  D  D  A
s64     v       C  B  C  C  A  A  C
s65     v       B  B  A  A  C  D  B
s66     v       D  A  A  B  C  D  C
s67     v       C  B  A  D  C  D  A
s68     v       B  A  C  C  D  D  B
s69     v       A  B  C  D  D  C  C
s70     v       D  B  C  B  A  D  C
s71     v       A  C  B  A  D  A  A
s72     v       D  B  B  B  A  C  D
s73     v       A  B  D  C  D  A  B
s74     v       B  B  B  C  B  D  C
s75     v       B  A  B  A  B  C  C
s76     v       A  B  C  D  A  B  C
s77     v       A  B  C  D  A  A  C
s78     v       A  C  D  A  D  C  B
s79     v       A  A  D  B  C  D  A
s80     v       A  B  C  D  A  B  C
s81     v       A  B  C  A  B  A  C
s82     v       A  B  B  C  A  D  D
s83     v       A  B  C  D  A  C  C
s84     v       A  B  B  D  C  B  C
s85     v       A  B  C  C  A  D  A
s86     v       A  B  C  A  A  B  C
s87     v       A  B  B  D  A  B  C
s88     v       D  B  C  A  A  C  C
s89     v       A  B  C  A  A  D  C
s90     v       C  B  A  D  A  B  C
s91     v       D  B  D  B  C  D  C
s92     v       B  B  C  C  C  B  B
s93     v       A  B  C  A  C  A  C
s94     v       A  B  C  C  D  A  A
s95     v       A  B  C  B  A  D  C
s96     v       A  B  B  A  A  B  C
s97     v       A  C  B  A  C  C  C
s98     v       C  B  D  C  A  C  B
s99     v       A  B  C  D  A  B  C
