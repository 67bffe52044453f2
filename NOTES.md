# Notes

## Open questions
- **Must the server survive an upload that's built to exhaust its memory?** Memory is checked once, before each upload, and a pair can add up to 5 KB. After 200,000 pairs that were arranged for it, one line added 30 MB. A nearly full server with a limit of 96 MB then answered nobody until a restart, and one with 128 MB carried on. Ruling that out needs a fit that doesn't copy its blocks at each level of its tree, which would probably slow every upload.
- **Should small uploads go ahead of large ones?** Uploads are taken a line at a time, in order of arrival. While fifty clients sent lines of 64 KB, another client's lines of one pair took over a second each. Questions don't wait for them, unless they follow an upload on the same connection.
- **May a block come apart again?** The spec only speaks of merging. But if merges were final, the two pairs (0.1, 1) and (0.9, 0) would tie every score between them to one answer for good, whatever came later. So the server keeps the exact isotonic fit of all the pairs, and a block splits when new pairs call for it.
- **Should old pairs fade?** The spec says that the mapping drifts, and also that the weights sum to the number of pairs accepted. The server follows the second, so every pair counts the same for good, and a long history follows a drift slowly.
- **Should the pairs outlive a restart?** The spec doesn't ask for that, so they're kept in memory, and a restart begins with none.
- **Who may upload?** The spec names no sign-in, so anyone who can reach the port may.

## Rules that must always hold
1. Block means never fall as scores rise.
2. Every accepted pair is counted once, so the block weights sum to the number of pairs accepted. A refused upload counts for nothing.
3. A calibrated answer is between 0 and 1.
4. Within one snapshot, a higher score never gets a lower answer.
5. Every answer comes from the fit after some prefix of the accepted pairs, and never from a half-finished merge. That prefix has every upload that was confirmed before the question was sent.
6. The blocks are the isotonic fit of the accepted pairs, in whatever order those came.

## Other rules
- Neighbors with equal means are one block.
- A score is read as the nearest 64-bit float, and -0 is the same score as 0. `BLOCKS` prints the fewest significant digits that read back as that float, with an exponent such as `e-7` or `e+21` if it's very small or large.
- Commands are in capitals, words are parted by spaces or tabs (or a form feed or a lone CR), and a line ends with LF or CR LF. An empty line, or one that isn't UTF-8, is an unknown command. A line that's cut off counts for nothing.
- A connection that begins as an HTTP request does is closed with no reply.
- The replies to `ADD` lines that arrive together may be sent together, after the last of them. The answer to a question doesn't wait for a later upload.
- If a connection ends before an `ADD` is answered, its pairs may all be in or all be out. Sending them again may count them twice.
- A connection that's silent for 60 s, or reads nothing of a reply for that long, is closed. When memory is short, one that needs more may be reset.
- SIGTERM lets the requests that have arrived finish, for up to 2 s, and then the server exits with 0.
