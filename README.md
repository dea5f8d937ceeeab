# nonneg

Factors a nonnegative table into a few additive parts and their amounts.
