# Checkpoint for Any Worker Count

A TCP server that collects a huge matrix from parallel workers, and hands it back divided for a different number of workers. SPEC.md says what it has to do.
