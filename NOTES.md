# Notes

## Rules that must always hold
The *held* pairs are those that were accepted and haven't been forgotten. A *change* is an upload, a `WINDOW size` or a `FORGET`.

1. The blocks are the isotonic fit of the held pairs, so their means never fall as scores rise. The order of the pairs plays no part, and nor does a forgotten pair: the blocks and probabilities are exactly those of a fresh server that was sent only the held pairs.
2. The held pairs are the latest ones accepted, and never more than the window's size. Only the window and `FORGET` forget a pair, and it never returns. The block weights count each held pair once and nothing else, not even the credits of `--smooth`. A refused change counts for nothing, and forgets nothing.
3. A calibrated answer is between 0 and 1, and within one snapshot a higher score never gets a lower one. With `--smooth` it's never 0 or 1, but from 0.000000001 to 0.999999999.
4. Changes take their turns in one order, and every reply comes from the state after some prefix of them. None shows a merge or a change half done, and an upload and the forgetting that it causes are one step. That prefix has every change that was confirmed before the question was sent.
5. No reply to a question, even an error, waits for a change that was sent after it.
6. Memory depends on the pairs held, and not on how many have passed through. A window that's sized as README.md says goes on taking uploads, however tightly its scores are clustered.

## Other rules
- Neighbors with equal means are one block. A block comes apart again when new or forgotten pairs call for it.
- Changes are taken a line at a time, in order of arrival, whatever their size. A `WINDOW size` or a `FORGET` takes at most about as long as uploading the pairs that are kept, plus a second for each million dropped.
- A size, or the number after `FORGET`, may have leading zeros, but no sign. `ERR bad_arguments` comes before `ERR no_window`, and that before `ERR too_far`.
- A server that's short of memory refuses an upload even if its window is full, and would have forgotten as many pairs.
- A score is read as the nearest 64-bit float, and -0 is the same score as 0. `BLOCKS` prints the fewest significant digits that read back as that float, with an exponent such as `e-7` or `e+21` if it's very small or large.
- Commands are in capitals, words are parted by spaces or tabs (or a form feed or a lone CR), and a line ends with LF or CR LF. An empty line, or one that isn't UTF-8, is an unknown command. A line that's cut off counts for nothing.
- A connection that begins as an HTTP request does is closed with no reply.
- The replies to changes that arrive together may be sent together, after the last of them. So may the error for a mistaken change, and `WINDOW` with any word after it counts as a change.
- If a connection ends before an `ADD` is answered, its pairs may all be in or all be out. Sending them again may count them twice. A `WINDOW size` or a `FORGET` that isn't answered is likewise done whole or not at all.
- A connection that's silent for 60 s, or reads nothing of a reply for that long, is closed. A very slow reader may be closed too, such as one that reads 500 bytes a second. When memory is short, one that needs more may be reset.
- SIGTERM lets the requests that have arrived finish, for up to 2 s, and then the server exits with 0, even if it's still dropping pairs.
