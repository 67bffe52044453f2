# Notes

## Open questions
- **May a block come apart again?** The spec only speaks of merging. But if merges were final, the two pairs (0.1, 1) and (0.9, 0) would tie every score between them to one answer for good, whatever came later. So the server keeps the exact isotonic fit of all the pairs, and a block splits when new pairs call for it.
- **Should old pairs fade?** The spec says that the mapping drifts, and also that the weights sum to the number of pairs accepted. The server follows the second, so every pair counts the same for good, and a long history follows a drift slowly.
- **Should the pairs outlive a restart?** The spec doesn't ask for that, so they're kept in memory, and a restart begins with none.
- **Who may upload?** The spec names no sign-in, so anyone who can reach the port may.

## Rules that must always hold
1. Block means never fall as scores rise.
2. Every accepted pair is counted once, so the block weights sum to the number of pairs accepted. A refused upload counts for nothing.
3. A calibrated answer is between 0 and 1.
4. Within one snapshot, a higher score never gets a lower answer.
5. Every answer comes from the fit after some prefix of the accepted pairs, and never from a half-finished merge. That prefix has every upload that was confirmed before the question was sent.
6. The blocks are the isotonic fit of the accepted pairs, in whatever order those came.
