|úCÎBatch 1: 1 accepted, 0 rejected. First-come validation would accept 1.

Order:
  1. setup
