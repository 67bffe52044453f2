# calibrate

This is a TCP server that turns a model's raw scores into probabilities, such as the chance that a transaction is fraud. Some clients upload *pairs*, each of which is a score and its real outcome. Others send scores and get probabilities back while the uploads go on.

The server keeps the *isotonic fit* of the pairs. That means that it pools neighboring scores into *blocks* until the blocks' mean outcomes rise with the score. A score's probability is the mean of its block.

## Running it
Build the server and start it. It runs until you press Ctrl-C.

    stet build
    tmp/main --listen 127.0.0.1:7070

Then, in bash in another terminal, upload four pairs, ask about two scores and list the blocks:

    $ exec 3<>/dev/tcp/127.0.0.1/7070
    $ printf 'ADD 0.1 0 0.4 1 0.6 0 0.9 1\nQUERY 0.5 0.95\nBLOCKS\n' >&3
    $ head -n 6 <&3
    OK 4
    OK 4 0.500000000 1.000000000
    OK 4 3
    0.1 0.1 1 0 0.000000000
    0.4 0.6 2 1 0.500000000
    0.9 0.9 1 1 1.000000000

The outcome at 0.4 was higher than the one at 0.6, so those two share a block, and the score 0.5 gets its mean of a half.

Read [Limits and sizing](#limits-and-sizing) before you rely on the server.

## The protocol
A request is one line. A score is any decimal number in a 64-bit float's range, such as `-2.5` or `1e-7`, and an outcome is `0` or `1`. The last three requests need the option `--window`, which is described below.

| Request | Reply |
|-|-|
| `ADD score outcome [score outcome …]` | `OK n`, once all of the pairs are in the fit |
| `QUERY score [score …]` | `OK n` and a probability for each score, all from one snapshot |
| `BLOCKS` | `OK n k`, and then k lines of `low high weight positives mean` |
| `WINDOW` | `OK n held size`, all from one moment |
| `WINDOW size` | The same, once the window has that size. A smaller one forgets at once, and a larger one brings nothing back |
| `FORGET m` | The same, once every pair numbered m or lower is forgotten. Repeating it is harmless |

A block's line gives its lowest and highest scores, how many pairs it has, how many of those had the outcome 1, and their mean. A score gets the mean of its block, to nine places, or with `--smooth` its block's smoothed answer. Between two blocks it gets the lower one's, and beyond the ends the nearest one's.

`ADD`, `WINDOW size` and `FORGET` are *changes*, which take their turns one at a time. `QUERY`, `BLOCKS` and a plain `WINDOW` are *questions*. They're answered from a *snapshot*, which is a finished copy of the fit, so they don't wait for other clients' changes.

`n` is the number of pairs ever accepted, whether or not they're still held. Two replies with the same `n` may differ if a `WINDOW size` or a `FORGET` came between them, or a restart. Otherwise they come from the same fit.

| Error | Meaning | The connection |
|-|-|-|
| `ERR bad_arguments`, `ERR bad_score`, `ERR bad_outcome` | The line has a mistake, and none of it was used | stays open |
| `ERR no_data` | No pairs are held to answer from | stays open |
| `ERR no_window` | The server was started without `--window` | stays open |
| `ERR too_far` | The number after `FORGET` is above `n`, and nothing was forgotten | stays open |
| `ERR full` | The server is short of memory, so these pairs were refused | stays open |
| `ERR unknown_command`, `ERR too_long` | The line isn't a request | is closed |
| `ERR busy` | There's no room for the connection | is closed |

## Following drift
With `--window SIZE`, from 1 to 1000000000, the server holds at most the latest SIZE pairs and forgets older ones. It answers as a fresh server would that was sent only the held pairs. Pairs are numbered from 1 as they're accepted, left to right within a line.

Stop any server that is still running, and start one with a window:

    tmp/main --listen 127.0.0.1:7070 --window 4

On that server, the fifth pair below pushes out the first, and then `FORGET` drops all but the fifth:

    $ exec 3<>/dev/tcp/127.0.0.1/7070
    $ printf 'ADD 0.1 0 0.4 1 0.6 0 0.9 1 0.7 0\nWINDOW\nQUERY 0.1\nFORGET 4\nBLOCKS\n' >&3
    $ head -n 6 <&3
    OK 5
    OK 5 4 4
    OK 5 0.333333333
    OK 5 1 4
    OK 5 1
    0.7 0.7 1 0 0.000000000

When a new model ships, send `FORGET` with the number of the old model's last pair.

## Never answering with certainty
With `--smooth`, which works with or without `--window`, `QUERY` credits each block with one more positive pair and one more negative pair than it holds. The answer is `(positives + 1) / (weight + 2)`, rounded to nine places and kept from 0.000000001 to 0.999999999. So 3 positives in 8 pairs count as 4 in 10, or 0.400000000, and 1 in 1 counts as 2 in 3. No other reply changes, so `BLOCKS`, `n` and `held` show only the real pairs.

The credit moves a small block further than a large one, which could give a higher score a lower answer. Where it would, neighbors are pooled, credits and all, until the answers no longer fall. That's common at the ends of the range. A block whose credited mean is in order with all the others keeps it.

    tmp/main --listen 127.0.0.1:7070 --smooth

| A block's positives and weight | With its credit | The answer |
|-|-|-|
| 0 in 1 | 1 in 3 | 0.200000000, which is 3 in 15, pooled with the next |
| 1 in 10 | 2 in 12 | 0.200000000 |
| 3 in 8 | 4 in 10 | 0.400000000 |
| 1 in 1 | 2 in 3 | 0.666666667 |

## Limits and sizing
**There's no sign-in,** so listen only where every caller is trusted.

**The pairs are kept only in memory,** so a restart loses them all.

**Clients have to read their replies.** A request may have up to 65,536 bytes. You may send many before you read, but keep reading, since the server waits for a client that doesn't. Read every reply before you close, or uploads may be dropped.

**Size the server so that its pairs fit in 70% of the memory limit.** That limit is `STET_MEMORY`, as in `STET_MEMORY=1G`, or else the machine's. These figures hold however the scores are spread or clustered, and however many pairs have passed through:

| For each | Allow | Usually |
|-|-|-|
| different score, without a window | 100 bytes | about 60 bytes |
| held pair, with a window | 120 bytes | about 90 bytes if the scores all differ, and under 20 if there are only a few hundred of them |

If the pairs make thousands of blocks, allow up to 2 KB more for each block.

**A full server refuses uploads.** They get `ERR full` while 70% of the limit is in use. Uploads that are waiting their turn count too, so a later try may work. Questions are still answered, though a very long one may be reset. `WINDOW size` and `FORGET` still work, and make room by dropping pairs, but dropping only a few percent of them may not be enough.

**Pairs that are built to exhaust memory can stop the server.** One such upload can add several megabytes and overrun a small limit, and the server then answers nobody until a restart. A drop can also take memory as well as free it, since it may uncover blocks. It has never been seen to add more than a tenth, but it hasn't been ruled out that such pairs can make a drop overrun the limit too.

**Uploads wait while pairs are dropped.** During a very large drop, uploaders that give up and reconnect can use up the connections, and new clients then get `ERR busy`.

## What's proved
These rules are proved of the separate steps, such as reading a line, making a change or working out an answer, when the step doesn't panic. The code that joins the steps is only tested. It passes on the options, picks the step for each request, carries requests between connections and the fit, and writes the answers as text.

These are proved of the fit, in src/fit.stet, src/tree.stet and their parts:
- In every snapshot, the blocks are in order and don't overlap, their exact means rise, and their weights sum to the number of pairs held.
- The held pairs are the latest ones added, and never more than the window's size. Without a window, every pair is held.
- Each held pair is counted once. A block's weight and positives count exactly the held pairs whose scores are from its `low` to its `high`.
- The blocks are the isotonic fit. No answers that never fall as the score rises have less squared error on the held pairs than the blocks' means, before rounding or smoothing.
- The blocks are exactly what the textbook algorithm (pool adjacent violators, in src/isotonic.stet) gives. The same held pairs give the same blocks, in whatever order they came.
- A forgotten pair leaves no trace in the blocks or the probabilities, smoothed or not. They're those of a new fit that was given only the held pairs.
- The tree that holds the scores is always balanced, with 24 to 63 different scores in each leaf once it has more than one leaf. What that takes in bytes is only tested.

These are proved of the answers, in src/snapshot.stet, its part and src/smoothing.stet:
- A snapshot that holds any pairs has an answer for every score. It's between 0 and 1, and never falls as the score rises, smoothed or not.
- Without smoothing, a score inside a block gets that block's mean, rounded to nine places.
- With smoothing, it gets `(positives + 1) / (weight + 2)` of its block, unless that's higher for an earlier block or lower for a later one. Then the blocks are pooled, credits and all, by the textbook algorithm.
- A smoothed answer is rounded to nine places, and kept from 0.000000001 to 0.999999999.
- Smoothed or not, a score between two blocks gets the lower one's answer, and one beyond the ends the nearest one's.
- With smoothing on, every snapshot that a change makes is smoothed, and with it off, none is. Smoothing leaves the blocks, counts and window as they were.

These are proved of requests, in src/protocol.stet, src/talk.stet and src/owner.stet:
- When an `ADD` or `QUERY` line is read without an error, no word of it is dropped, repeated or misplaced. Turning a word into the right score is only tested.
- The number after `WINDOW` or `FORGET` is what its digits spell. For `FORGET`, one above 2^63 is read as 2^63, which is also too far.
- A change is handed to the fit once, and the reply is the result that came back.
- An upload is taken whole, or refused with nothing changed. It's refused only when the memory check says that there's no room. It pushes out just the pairs that no longer fit in the window.
- A `WINDOW size` or a `FORGET` forgets just the pairs that it should, and brings none back. It's refused only when there's no window, or `FORGET`'s number is above `n`, and then nothing changes.
- A change's snapshot is in place before the change is confirmed, and has all of the change. A change that's refused, or cut short by a shutdown, makes no snapshot. Nothing but a change alters the pairs held or replaces the snapshot.
- The reply to a question fetches a snapshot just once, however slowly it's read. That this is the latest snapshot is only tested.
- That reply, or the error for a bad question, is sent before its connection waits on a later change. Telling a bad question from a bad change is only tested.

## What's only tested
- Replies to concurrent clients fit one order of the requests. A change is seen whole or not at all, and a confirmed one is in every later answer.
- Each line is passed to the right step, and a reply's text says what its snapshot holds.
- Every valid line is accepted, and a bad one gets the right error. A word becomes the right score, and scores keep the order of their numbers.
- `--window` takes just the sizes above, and sets the window's size. `--smooth` takes no value, and turns smoothing on.
- Other requests get a turn during a large upload, or while many pairs are dropped. No change follows one that a shutdown cut short, so a half-done drop is never seen.
- The fit's memory grows in small steps, and a slow reader holds little.
- A window's memory follows the pairs held, whatever the gaps between their scores. A drop fits in what a full server has left, and makes room.
- A drop takes no longer than NOTES.md allows.
- Shutdown, the exit codes, the 60 s timeouts and the longest lines work as described here and in NOTES.md. So does a server that has no memory left for pairs, or no room for a connection.

The tests also compare the blocks and the smoothed answers with a model that finds them another way. slow/largest.stet has the checks that `stet test --scripts` leaves out, and says how to run them.

## What's checked at run time
The server checks that no count overflows, which would take 2^63 pairs, that the fit's tree isn't too deep, and that a pair that's being forgotten is found there. It also checks that a few numbers are in range, such as a score's bits and a mean. If one of those checks failed, it would end the connection, or the whole server if it was in the fit.

## Speed
These figures were measured on one core, and yours will differ.

With five million different scores in a few hundred blocks, the server takes about 110,000 pairs a second in lines of 1,000, or 45,000 a second in lines of one. With 19,000 blocks, lines of one run at about 12,000 a second. A full window of a million different scores takes 90,000 to 170,000 pairs a second in lines of 1,000.

Emptying a window takes about 0.3 s for each million pairs, and dropping one million of 30 million takes about 2 s. A question waits 1 to 2 ms during uploads, and at worst 10 ms. During a drop it waits under 5 ms.

`--smooth` adds about 8 ns a block to each change, and nothing measurable to a query. That matters only with thousands of blocks: with 19,000, lines of one run at a half to a third of the speed.
