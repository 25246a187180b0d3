question,answer
q01,B
q02,A
q03,C
q04,B
q05,A
q06,B
q07,D
q08,A
q09,A
q10,A
q11,B
q12,D
q13,D
q14,C
q15,D
q16,D
q17,C
q18,C
q19,B
q20,B
q21,B
q22,A
q23,C
q24,D
