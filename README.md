# Split Cluster Witness
A tie-breaker for a small cluster. It chooses one fully connected group of nodes to carry on.
