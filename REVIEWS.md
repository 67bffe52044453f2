# Reviews

## 2027-01-07, at d933d7c
**No bug was found on input that a real user would have.** One gap that README.md names is wider than it says, and it's first under "For the owner".

### Tried, on the built server
- 8,640 mixed changes against an independent model, with and without `--window` and `--smooth`. The nine spreads of scores included ties, neighboring floats, and the smallest and largest. Every block agreed, and so did the answers at and beside each block's ends.
- 30,000 scores, many of them halfway between two floats, read and listed back. Odd spellings, 60,000-digit numbers, the longest lines, cut-off lines, half-closed connections, HTTP, and odd options.
- Twelve clients uploading and asking at once. Every answer was the model's for its `n`.
- Up to 300 clients sending the longest lines to empty, nearly full and full servers. The count was always that of the confirmed uploads.
- 2,000 uploads queued for up to 139 s, all of which were confirmed. Uploads and `FORGET` beside clients that ask without pause. SIGTERM during a `FORGET`.
- Memory for seven spreads of scores, with 2.5 million pairs through a window, and room after `FORGET`.

### For the owner to decide
1. **On crafted pairs, a `FORGET` can take more memory than it frees, and stop even a large server.** README.md warns only of an upload and a small limit, and gives `FORGET` as the way to make room. It isn't counted as a bug, since the pairs have to be built for it and callers are trusted. To see it, start with `STET_MEMORY=1G` and `--window 1000000000`:
   - For each k from 1 to 10,000, send a line of 1,500 pairs with outcome 0, at the 65th float above k.
   - Then for each k, send a line of 615 pairs. Take the 64 fractions p/w above 0 and up to 1 with w up to 14, in lowest terms and rising order. The jth, from 0, gives p positives in w pairs at the jth float above k. Send every score's first pair, then every score's second, and so on, with its positives first.
   - All are accepted, in 705 MB and 10 blocks. Send `FORGET 15000000`.

   The reply should be `OK 21150000 6150000 1000000000`. Instead memory rose to 1,025 MB and the connection was reset. New connections got no answer to `QUERY 1` in 10 s. A restart would lose every pair. The same happened at 512 MB, with k up to 4,900.
2. **One crafted upload can still stop a small server,** as README.md says. After 192,640 arranged pairs, one line added 24 MB. A nearly full server with a limit of 64 MB then answered nobody.
3. **A client that doesn't read its replies loses uploads.** One that sent 10,000 lines of `ADD 0.5 1` and closed had 819 accepted. One that sent three million before reading had 45,974 accepted, and its write ended after 61 s with no error. README.md warns of both.
4. **The longest queries may be reset before the server is full.** With a limit of 48 MB, 95% of the pairs that fit, and 60 clients each asking for 32,765 scores, 20 were reset. None was at 256 MB, or for 3,000 scores. NOTES.md allows it.
5. **`--smooth` doesn't always give the ticket's formula.** A block of 0 in 1 below one of 1 in 10 answers 0.200000000, and not 0.333333333. That's the open question in NOTES.md. The formula alone would break SPEC.md's rule that answers never fall.
