Ability and difficulty are in standard deviations from a scale's average student.

SCALE 1: 3 students, 3 questions
Note: Questions with fewer than 50 answers: 3 of 3. Their numbers are rough, and the error bars
      don't allow for that.

Suspect questions
The key hasn't been changed. "Strong" is the top third, judged by the other questions.

  q2: likely wrong key. The key says B, but stronger students prefer =1. It has no weight in the
  abilities.
    option   role   chosen  % of all  % of strong  mean ability
    B        key         6        30            0         -1.00
    (blank)  wrong       2        10            0         -0.50
    =1       wrong      12        60          100          1.50

  q1: flat. Stronger students are hardly more likely to choose the key, A.
    option  role   chosen  % of all  % of strong  mean ability
    A       key        15        75          100          0.40
    B       wrong       5        25            0          0.20

Poorly measured ability levels (error above 0.7)
At -3.0 to -0.5 and 1.5 to 3.0, the pool needs more questions of about that difficulty.
At 0.0 and 1.0, the pool would do, but the average quiz draws too little from it.

    ability  quiz error  pool error  measured
      -3.00        1.00        1.00  poor: pool
      -2.50        1.00        1.00  poor: pool
      -2.00        0.99        0.99  poor: pool
      -1.50        0.99        0.99  poor: pool
      -1.00        0.99        0.98  poor: pool
      -0.50        0.95        0.88  poor: pool
       0.00        0.80        0.61  poor: quiz
       0.50        0.65        0.45  ok
       1.00        0.80        0.61  poor: quiz
       1.50        0.95        0.88  poor: pool
       2.00        0.99        0.98  poor: pool
       2.50        0.99        0.99  poor: pool
       3.00        1.00        1.00  poor: pool

Versions, and their students' abilities
version  students   mean  spread  link error
X               2   0.31    0.92        0.00
Y               1  -0.62    1.13        0.17

Questions
question  key  right  shown  difficulty  sharpness
q1        A        2      3       -1.50       0.20
q2        B        0      2                  -0.70
q3        C        1      1        0.50       4.00

Abilities (low to high is a 95% interval)
student  version  right  shown  ability  error    low   high
ann      X            2      3     1.00   0.50   0.02   1.98
-bo      Y            0      2    -2.00   0.25  -2.49  -1.51
cy       X            1      1     0.10   1.00  -1.86   2.06
