”1õBatch 1: 2 accepted, 0 rejected. First-come validation would accept 2.

Order:
  1. ana
  2. di
