// Stochastic fair queueing: deficit round-robin over buckets that are chosen by a keyed hash.

pub module
