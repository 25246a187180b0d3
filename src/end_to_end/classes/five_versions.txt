student version n1 n2 n3 n4
s0      a       A  B  C  D
s1      a       D  C  B  C
s2      a       B  D  B  B
s3      a       C  B  B  C
s4      a       D  C  C  C
s5      a       D  B  D  A
s6      a       B  D  D  B
s7      a       A  B  C  C
s8      a       D  A  B  D
s9      a       A  B  C  B
s10     a       A  B  C  D
s0      b       A  B  C  A
s1      b       A  B  D  C
s2      b       A  B  C  D
s3      b       A  B  C  D
s4      b       A  B  C  B
s5      b       D  C  D  C
s6      b       A  B  C  D
s7      b       A  B  C  D
s8      b       B  B  A  D
s9      b       D  A  A  B
s0      c       C  A  D  A
s1      c       D  A  A  A
s2      c       A  B  C  B
s3      c       A  B  A  B
s4      c       A  B  C  D
s5      c       A  C  D  A
s6      c       A  D  C  D
s7      c       A  A  A  A
s8      c       C  C  C  A
s9      c       A  B  C  A
s0      d       A  B  C  C
s1      d       A  B  C  B
s2      d       A  B  C  D
s3      d       C  D  A  A
s4      d       A  B  C  D
s5      d       A  B  B  D
s6      d       C  D  B  B
s7      d       A  B  D  C
s8      d       A  C  D  A
s9      d       A  A  D  B
s0      e       A  D  C  A
s1      e       A  C  C  C
s2      e       A  B  A  D
s3      e       D  B  A  D
s4      e       A  A  D  C
s5      e       A  B  C  D
s6      e       B  D  C  C
s7      e       A  A  D  D
s8      e       A  A  B  D
s9      e       A  B  D  D
