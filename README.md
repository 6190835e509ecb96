# coins

A Bernoulli factory: it combines coins whose odds are unknown into coins with exactly related odds.
