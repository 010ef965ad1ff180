// Chooses which replicas each read should ask.

pub module
