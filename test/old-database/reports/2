œ‘ÀBatch 2: 1 accepted, 1 rejected. First-come validation would accept 1.

Order:
  1. ana

Rejected:
  ben is stale: it read scene/12@0, which is now scene/12@1
