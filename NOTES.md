# Notes

## Open questions about the spec
- **How do priority and past rejections combine?** Here they're added, so that a transaction which
  keeps losing wins in the end. If priority came first, a low one could lose forever.
- **What makes a retry the same transaction?** Here it's the name. Every rejection counts, for a
  stale read as well as for a cycle, and the count starts again once that name is accepted.
- **Is a cycle broken to save the most transactions?** No. Standing decides, so one transaction can
  cost several of lower standing their places, and first-come validation may then accept more.
- **What if two accepted transactions write a record that neither has read?** Both are accepted, and
  the later one in the chosen order has the last word. To guard against that, read the record too.

## Rules that must always hold
1. Everything that an accepted transaction read is still true at its place in the chosen order.
2. A batch with no stale reads and no cycles loses nobody.
3. No transaction that's rejected for a cycle could be added back without creating one, and the
   cycle that's printed for it is real.
4. Nobody loses a cycle to a transaction of lower standing.
5. Every transaction in a batch gets one verdict. All of an accepted one's writes are made, and none
   of a rejected one's.
6. What a command has confirmed survives a crash or a power cut, and no batch is ever half saved.
7. Directors who submit at the same time never lose each other's transactions.
