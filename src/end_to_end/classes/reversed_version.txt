student version s1 a1 a2 a3 b1 b2 b3
a01     a       T  T  F  T  .  .  .
a02     a       T  T  F  T  .  .  .
a03     a       T  T  F  T  .  .  .
a04     a       T  T  F  T  .  .  .
a05     a       T  T  F  F  .  .  .
a06     a       T  T  T  T  .  .  .
a07     a       T  F  F  T  .  .  .
a08     a       F  T  F  F  .  .  .
a09     a       F  T  T  F  .  .  .
a10     a       F  F  T  F  .  .  .
a11     a       T  T  F  T  .  .  .
b01     b       T  .  .  .  T  F  T
b02     b       T  .  .  .  T  F  T
b03     b       T  .  .  .  T  F  T
b04     b       T  .  .  .  T  F  T
b05     b       T  .  .  .  T  F  F
b06     b       T  .  .  .  T  T  T
b07     b       T  .  .  .  F  F  T
b08     b       F  .  .  .  T  F  F
b09     b       F  .  .  .  T  T  F
b10     b       F  .  .  .  F  T  F
