# sfq
Stochastic fair queueing for simulated networks. SPEC.md says what it will do.
