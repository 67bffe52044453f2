# Reviews

## 2027-01-07, at d933d7c
**No bug was found on input that a real user would have.** One gap that README.md names is wider than it says, and it's first under "For the owner".

### Tried, on the built server
- 8,640 mixed changes against an independent model, with and without `--window` and `--smooth`. The nine spreads of scores included ties, neighboring floats, and the smallest and largest. Every block agreed, and so did the answers at and beside each block's ends.
- 30,000 scores, many of them halfway between two floats, read and listed back. Odd spellings, 60,000-digit numbers, the longest lines, cut-off lines, half-closed connections, HTTP, and odd options.
- Twelve clients uploading and asking at once. Every answer was the model's for its `n`.
- Up to 300 clients sending the longest lines to empty, nearly full and full servers. The count was always that of the confirmed uploads.
- 2,000 uploads queued for up to 139 s, all of which were confirmed. Uploads and `FORGET` beside clients that ask without pause. SIGTERM during a `FORGET`.
- Memory for seven spreads of scores, with 2.5 million pairs through a window, and room after `FORGET`.

### For the owner to decide
1. **On crafted pairs, a `FORGET` can take more memory than it frees, and stop even a large server.** README.md warns only of an upload and a small limit, and gives `FORGET` as the way to make room. It isn't counted as a bug, since the pairs have to be built for it and callers are trusted. To see it, start with `STET_MEMORY=1G` and `--window 1000000000`:
   - For each k from 1 to 10,000, send a line of 1,500 pairs with outcome 0, at the 65th float above k.
   - Then for each k, send a line of 615 pairs. Take the 64 fractions p/w above 0 and up to 1 with w up to 14, in lowest terms and rising order. The jth, from 0, gives p positives in w pairs at the jth float above k. Send every score's first pair, then every score's second, and so on, with its positives first.
   - All are accepted, in 705 MB and 10 blocks. Send `FORGET 15000000`.

   The reply should be `OK 21150000 6150000 1000000000`. Instead memory rose to 1,025 MB and the connection was reset. New connections got no answer to `QUERY 1` in 10 s. A restart would lose every pair. The same happened at 512 MB, with k up to 4,900.
2. **One crafted upload can still stop a small server,** as README.md says. After 192,640 arranged pairs, one line added 24 MB. A nearly full server with a limit of 64 MB then answered nobody.
3. **A client that doesn't read its replies loses uploads.** One that sent 10,000 lines of `ADD 0.5 1` and closed had 819 accepted. One that sent three million before reading had 45,974 accepted, and its write ended after 61 s with no error. README.md warns of both.
4. **The longest queries may be reset before the server is full.** With a limit of 48 MB, 95% of the pairs that fit, and 60 clients each asking for 32,765 scores, 20 were reset. None was at 256 MB, or for 3,000 scores. NOTES.md allows it.
5. **`--smooth` doesn't always give the ticket's formula.** A block of 0 in 1 below one of 1 in 10 answers 0.200000000, and not 0.333333333. That's the open question in NOTES.md. The formula alone would break SPEC.md's rule that answers never fall.

## 2027-01-07, at 80eadde
A second look, at what the review above didn't try. **It found three bugs, none of which gives a wrong probability or loses a confirmed pair.** The five gaps above weren't tried again, and still stand.

### Bugs, worst first
1. **Emptying a large window takes minutes, and no upload is taken meanwhile.** README.md says to do just that when a new model ships.
   - *Input:* Start with `STET_MEMORY=6G` and `--window 30000000`. Send 30 million pairs in lines of 1,000, with scores drawn evenly from 0 to 1, and outcome 1 with the score's probability. Send `FORGET 30000000`, and then `ADD 0.5 1` on another connection.
   - *Right:* Both are answered in seconds, since no pair is left to fit. A server with 10 million pairs exits in 0.4 s, and a fresh one fits 1,000 in a millisecond. Even README.md's 2 to 3 s for a million would make it 60 to 90 s.
   - *Seen:* Both replies were right, but came after **237 s**, on an otherwise idle machine. Uploading the pairs had taken 246 s. Likewise `WINDOW 1000` took 72 s on a full window of 10 million. Questions are answered meanwhile, but from the old model's fit, and see the first gap below.
2. **A window that's sized as README.md says can fill the memory, and the server then refuses uploads.** It happens when the scores come in tight clusters, as when a client breaks the ties of a rounded score with a tiny random amount.
   - *Input:* Start with `STET_MEMORY=192M` and `--window 1000000`. Send 3,000 lines of 1,000 pairs. Each score is Python's `randrange(10000) / 10000 + 1e-9 * random()`, with outcomes as above.
   - *Right:* Every line is accepted. README.md says that a held pair takes 90 to 120 bytes if the scores all differ, or more only with thousands of blocks, and 70% of this limit allows 140. With evenly drawn scores, all 3,000 lines were accepted.
   - *Seen:* Line 910 was the first to get `ERR full`, and **2,089 of the 3,000 were refused**, as was another 10 s later. `WINDOW` gave `OK 911000 911000 1000000`. So the window never filled, and the fit stopped following drift. With `1e-12` for `1e-9`, it stopped at 861,000 pairs.
   - With memory to spare, a window of 300,000 took about 185 bytes a pair for 3,000 such clusters at `1e-9`, and 200 to 235 at `1e-12`. Both had 160 blocks. Without a window, the input above filled the server at 1.25 million pairs, or about 110 bytes each where README.md says 75.
3. **The error for a bad question waits for a change that was sent after it.** This one is minor.
   - *Input:* With `--window 1000000` and a million different scores held, one client sends `FORGET 1000000`. A tenth of a second later, another sends `QUERY nan` and `ADD 0.5 1` in one write.
   - *Right:* `ERR bad_score` at once. NOTES.md says that the answer to a question doesn't wait for a later change, and README.md lists that as proved, with no exception for errors.
   - *Seen:* It came after **3.9 s**, when the `FORGET` was done. So did the `ERR bad_arguments` for a bare `QUERY`. `QUERY 0.5` in its place, or `QUERY nan` with no `ADD` after it, was answered in 1 ms.

### For the owner to decide
1. **During a long `FORGET`, uploaders that give up and reconnect can shut out new askers.** With `STET_MEMORY=512M` and 3 million pairs held, `FORGET 3000000` took 15 s. Meanwhile 50 uploaders each sent one pair, and closed and tried again if a second passed with no reply. A client that connected for each `QUERY` got `ERR busy` 95 times in 146, though only 52 clients were there. All 255 abandoned uploads were counted afterward, as NOTES.md warns. It isn't counted as a bug, since it's the server library's limit on connections.
2. **A very slow reader is closed, though it's reading.** One that read 500 bytes of its answers every second was reset, and one that read 2,000 wasn't. NOTES.md says that only one that reads nothing for 60 s is closed. That's the server library's too.

### Tried, with nothing found
- Windows sized at README.md's 120 bytes a pair, under limits of 64, 128 and 256 MB, with 5 to 15 windows' worth of even, logistic and 32-bit scores. None was refused. After a window of 10 million was shrunk, its memory went back to the system within 10 s.
- Three million pairs streamed without waiting for receipts, and a million lines of one pair. Every receipt came, in order, with no gap over 30 ms.
- 500 uploads followed at once by an empty line, an overlong one, a cut-off one, a byte order mark or HTTP. All 500 receipts came, and nothing after the bad line was counted.
- First lines split at each of their first 20 bytes, a line sent at a byte every 15 s, and 20-digit exponents.
- Twenty clients flooding the server with `BLOCKS`, the longest queries or bad lines. Another client's question waited about 1 ms, and a new connection up to 3 s.
- 60,000 connections that were reset in the middle of uploads and listings. The weights still added up, and no memory or descriptors leaked.
- 1,100 clients with only 1,024 descriptors, a second server on the same port, SIGINT, and a restart on the same port after SIGKILL.
