# Recess, by the swings.
Ann: a googolplex
Bob: that plus one
Cal: that doubled
Dee: 9^9^9^9
Eve: a googol to the power of a googol
Fay: two million
Gus: a million plus one
Hal: infinity
Ivy: 10^^9999
