# calibrate

A TCP server that turns a model's raw scores into probabilities. Clients stream in scores with their outcomes, and it keeps the isotonic fit of them all, or of a window of the latest: blocks of pooled scores whose means rise with the score. Other clients get answers from that fit while the uploads go on.

    stet build
    tmp/main --listen 127.0.0.1:7070

Then, in bash:

    $ exec 3<>/dev/tcp/127.0.0.1/7070
    $ printf 'ADD 0.1 0 0.4 1 0.6 0 0.9 1\nQUERY 0.5 0.95\nBLOCKS\n' >&3
    $ head -n 6 <&3
    OK 4
    OK 4 0.500000000 1.000000000
    OK 4 3
    0.1 0.1 1 0 0.000000000
    0.4 0.6 2 1 0.500000000
    0.9 0.9 1 1 1.000000000

The pairs are kept only in memory, at about 60 bytes for each different score and at most 100, however close together the scores are. It's more if they make thousands of blocks, which take up to 2 KB each. There's no sign-in, so listen only where every caller is trusted. An upload that's built to exhaust memory can overrun a small limit, and the server then answers nobody until a restart. After 200,000 pairs that were arranged for it, one line added 7 MB, which stopped a nearly full server with a limit of 24 MB.

## Following drift
With `--window SIZE`, from 1 to 1000000000, the server holds at most the latest SIZE pairs and forgets older ones. It answers as a fresh server would that was sent only the held pairs. Pairs are numbered from 1 as they're accepted, left to right within a line.

    tmp/main --listen 127.0.0.1:7070 --window 4

Here the fifth pair pushes out the first, and then `FORGET` drops all but the fifth:

    $ exec 3<>/dev/tcp/127.0.0.1/7070
    $ printf 'ADD 0.1 0 0.4 1 0.6 0 0.9 1 0.7 0\nWINDOW\nQUERY 0.1\nFORGET 4\nBLOCKS\n' >&3
    $ head -n 6 <&3
    OK 5
    OK 5 4 4
    OK 5 0.333333333
    OK 5 1 4
    OK 5 1
    0.7 0.7 1 0 0.000000000

When a new model ships, send `FORGET` with the number of the old model's last pair.

Allow 120 bytes for each held pair, however the scores are spread or clustered, and however many pairs have passed through. Most take about 90 if the scores all differ, and under 20 if there are only a few hundred of them. Choose a size whose pairs fit in 70% of the memory limit, or uploads will get `ERR full` until `WINDOW size` or `FORGET` makes room. Dropping only a few percent of the pairs may not be enough.

A drop works on a full server, but it can take memory as well as free it, since it may uncover blocks. None that was tried added more than a tenth. It hasn't been ruled out that pairs that are built for it can make a drop overrun the limit, as an upload can.

Uploads wait during a drop. If it's very large, uploaders that give up and reconnect can use up the connections, and new clients then get `ERR busy`.

## Never answering with certainty
With `--smooth`, which works with or without `--window`, `QUERY` credits each block with one more positive pair and one more negative pair than it holds. The answer is `(positives + 1) / (weight + 2)`, rounded to nine places and kept from 0.000000001 to 0.999999999. So 3 positives in 8 pairs count as 4 in 10, or 0.400000000, and 1 in 1 counts as 2 in 3. Nothing else changes, so `BLOCKS`, `n` and `held` show only the real pairs.

The credit moves a small block further than a large one, which could give a higher score a lower answer. Where it would, neighbors are pooled, credits and all, until the answers no longer fall. That's common at the ends of the range. A block whose credited mean is in order with all the others keeps it.

    tmp/main --listen 127.0.0.1:7070 --smooth

| A block's positives and weight | With its credit | The answer |
|-|-|-|
| 0 in 1 | 1 in 3 | 0.200000000, which is 3 in 15, pooled with the next |
| 1 in 10 | 2 in 12 | 0.200000000 |
| 3 in 8 | 4 in 10 | 0.400000000 |
| 1 in 1 | 2 in 3 | 0.666666667 |

## The protocol
A request is one line of up to 65,536 bytes. You may send many before you read, but keep reading, since the server waits for a client that doesn't. Read every reply before you close, or uploads may be dropped. A score is any decimal number in a 64-bit float's range, such as `-2.5` or `1e-7`, and an outcome is `0` or `1`.

| Request | Reply |
|-|-|
| `ADD score outcome [score outcome …]` | `OK n`, once all of the pairs are in the fit |
| `QUERY score [score …]` | `OK n` and a probability for each score, all from one snapshot |
| `BLOCKS` | `OK n k`, and then k lines of `low high weight positives mean` |
| `WINDOW` | `OK n held size`, all from one moment |
| `WINDOW size` | The same, once the window has that size. A smaller one forgets at once, and a larger one brings nothing back |
| `FORGET m` | The same, once every pair numbered m or lower is forgotten. Repeating it is harmless |

`n` is the number of pairs ever accepted, held or not. Two replies with the same `n` may differ if a `WINDOW size` or a `FORGET` came between them, or a restart. Otherwise they come from the same fit. Those two requests take their turn with the uploads, and questions (`QUERY`, `BLOCKS` and a plain `WINDOW`) don't wait for other clients' turns.

A score gets the mean of its block, to nine places, or with `--smooth` its block's smoothed answer. Between two blocks it gets the lower one's, and beyond the ends the nearest one's.

| Error | Meaning | The connection |
|-|-|-|
| `ERR bad_arguments`, `ERR bad_score`, `ERR bad_outcome` | The line has a mistake, and none of it was used | stays open |
| `ERR no_data` | No pairs are held to answer from | stays open |
| `ERR no_window` | The server was started without `--window` | stays open |
| `ERR too_far` | The number after `FORGET` is above `n`, and nothing was forgotten | stays open |
| `ERR full` | 70% of the memory limit (`STET_MEMORY`, or else the machine's) is in use, so these pairs were refused. Uploads that are waiting their turn count too, so a later try may work. `WINDOW` and `FORGET` never get it. Questions are still answered, though a very long one may be reset | stays open |
| `ERR unknown_command`, `ERR too_long` | The line isn't a request | is closed |
| `ERR busy` | There's no room for the connection | is closed |

## What's proved
A *snapshot* is a finished copy of the fit, which questions are answered from. A *change* is an upload, a `WINDOW size` or a `FORGET`.

These rules are proved of the separate steps, such as reading a line, making a change or working out an answer, when the step doesn't panic. The code that joins the steps is only tested. It passes on the options, picks the step for each request, carries requests between connections and the fit, and writes the answers as text.

The fit (src/fit.stet and its parts):
- In every snapshot, the blocks are in order and don't overlap, their exact means rise, and their weights sum to the number of pairs held.
- The held pairs are the latest ones added, and never more than the window's size. Without a window, every pair is held.
- Each held pair is counted once. A block's weight and positives count exactly the held pairs whose scores are from its `low` to its `high`.
- The blocks are the isotonic fit. No answers that never fall as the score rises have less squared error on the held pairs than the blocks' means, before rounding or smoothing.
- The blocks are exactly what the textbook algorithm (pool adjacent violators, in src/isotonic.stet) gives. The same held pairs give the same blocks, in whatever order they came.
- A forgotten pair leaves no trace in the blocks or the probabilities, smoothed or not. They're those of a new fit that was given only the held pairs.
- The tree that holds the scores is always balanced, with 24 to 63 different scores in each leaf once it has more than one leaf. What that takes in bytes is only tested.

Answers (src/snapshot.stet and src/smoothing.stet):
- A snapshot that holds any pairs has an answer for every score. It's between 0 and 1, and never falls as the score rises, smoothed or not.
- Without smoothing, a score inside a block gets that block's mean, rounded to nine places.
- With smoothing, it gets `(positives + 1) / (weight + 2)` of its block, unless that's higher for an earlier block or lower for a later one. Then the blocks are pooled, credits and all, by the textbook algorithm.
- A smoothed answer is rounded to nine places, and kept from 0.000000001 to 0.999999999.
- Smoothed or not, a score between two blocks gets the lower one's answer, and one beyond the ends the nearest one's.
- With smoothing on, every snapshot that a change makes is smoothed, and with it off, none is. Smoothing leaves the blocks, counts and window as they were.

Requests (src/protocol.stet, src/talk.stet and src/owner.stet):
- When an `ADD` or `QUERY` line is read without an error, no word of it is dropped, repeated or misplaced. Turning a word into the right score is only tested.
- The number after `WINDOW` or `FORGET` is what its digits spell. For `FORGET`, one above 2^63 is read as 2^63, which is also too far.
- A change is handed to the fit once, and the reply is the result that came back.
- An upload is taken whole, or refused with nothing changed. It's refused only when the memory check says that there's no room. It pushes out just the pairs that no longer fit in the window.
- A `WINDOW size` or a `FORGET` forgets just the pairs that it should, and brings none back. It's refused only when there's no window, or `FORGET`'s number is above `n`, and then nothing changes.
- A change's snapshot is in place before the change is confirmed, and has all of the change. A change that's refused, or cut short by a shutdown, makes no snapshot. Nothing but a change alters the pairs held or replaces the snapshot.
- The reply to a question fetches a snapshot just once, however slowly it's read. That this is the latest snapshot is only tested.
- That reply, or the error for a bad question, is sent before its connection waits on a later change. Telling a bad question from a bad change is only tested.

## What's only tested
- That replies to concurrent clients fit one order of the requests, that an upload, a `WINDOW size` or a `FORGET` is seen whole or not at all, and that a confirmed one is in every later answer.
- That each line is passed to the right step, and that a reply's text says what its snapshot holds.
- That every valid line is accepted, which error a bad one gets, which values `--window` takes and that it sets the window's size, that `--smooth` takes none and turns smoothing on, that a word becomes the right score, and that scores keep the order of their numbers.
- That other requests get a turn during a large upload, or while many pairs are dropped. That no change follows one that a shutdown cut short, so that a half-done drop is never seen.
- That the fit's memory grows in small steps, and that a slow reader holds little.
- That a window's memory follows the pairs held, whatever the gaps between their scores. That a drop fits in what a full server has left, and makes room.
- How long a drop takes.
- Shutdown, exit codes, the 60 s timeouts, the longest lines, and a server that has no memory left for pairs or no room for a connection.

The tests also compare the blocks and the smoothed answers with a model that finds them another way. slow/largest.stet has the checks that `stet test --scripts` leaves out, and says how to run them.

## What's checked at run time
Overflow of a count, which would take 2^63 pairs, the depth of the fit's tree, that a pair that's being forgotten is found there, and that a few numbers are in range, such as a score's bits and a mean. If one of those checks failed, it would end the connection, or the whole server if it was in the fit.

## Speed
With five million different scores, one core took about 110,000 pairs a second in lines of 1,000, or 45,000 a second in lines of one. A query waited 1 to 2 ms meanwhile, and at worst 10 ms. Those scores made a few hundred blocks. With 19,000 blocks, lines of one ran at about 12,000 a second.

A full window of a million different scores took 90,000 to 170,000 pairs a second in lines of 1,000. Dropping all of three million took 0.8 s, and all of 29 million 8.5 s. Dropping one million of 30 million took 1.8 s. Uploads waited meanwhile, and a question waited under 5 ms.

`--smooth` made no measurable difference to queries, or to uploads with a few hundred blocks. It adds about 8 ns a block to each change. So with 19,000 blocks, lines of one ran at a half to a third of the speed.
