# Reviews

## 2027-01-09, of 4258af7
I ran the built relay over loopback, with and without TLS.

### Bugs
In each, Ann and Bob both send `taps 0 220 900 1250 2100 2290 2800 3090 3850 4270 4450 5080`, confirm,
and get `open`. A chunk is `send 65536` and that many bytes. Bob's socket has a receive buffer of
65,536 bytes (`SO_RCVBUF`, set before he connects), so that loopback can't swallow the whole document.
The first two also showed with Linux's default buffer. There's no TLS: with it, the first two didn't
happen.

**1. A slow receiver that sends receipts loses the note, and half of what it was due.**
- Input: in a kept pipe, Ann sends four chunks and `reject wrong file`. After each `data` message, Bob
  takes 3 s, sends `got N`, and reads on. Reading steadily at 10, 20 or 30 KB/s, with a `got` for each
  chunk, does the same.
- Right answer: Bob gets all 262,144 bytes, and then `bye rejected wrong file`. README.md says that the
  partner "gets all that it was already due, and then" the note. Bob does just what it asks: he sends
  `got` as he receives, waits for `bye`, and never stops reading for anything near a minute.
- What happened: Bob got 131,072 bytes, and then his connection was reset, with no note and no `bye`.
  Ann got `bye rejected`. If Bob sends no receipts, or reads at 50 KB/s, he gets everything. A plain pipe
  fails too: of 16 chunks, a Bob who read at 20 KB/s and answered each with `ok` got 12, and no note.

**2. The sender is told `bye finished`, and the receiver loses most of the document to a stray tap.**
- Input: in a plain pipe, Bob sends `done`. Ann sends four chunks and `done`. Bob reads at 20 KB/s, or
  waits before he reads, and 3 s after Ann's `done` he sends `taps 99999`.
- Right answer: Bob gets 262,144 bytes, `done` and `bye finished`. NOTES.md says that taps which arrive
  after the pipe has opened are ignored, and rule 5 that what I send arrives whole.
- What happened: Ann got `done` and `bye finished`, so she has no warning. Bob got two whole chunks (one,
  if he waited), and then a reset. Without the tap he gets everything.

**3. A slow receiver that answers loses the end of a document whose sender has left.**
- Input: in a plain pipe, Ann sends eight chunks and `done`, and closes only her sending side. After each
  `data` message, Bob takes 3 s, sends `ok` as data, and reads on.
- Right answer: Bob gets 524,288 bytes, `done` and `bye partner-left`. NOTES.md says that what a device
  had sent whole is still delivered, unless it closed both sides.
- What happened: Bob got 262,144 bytes, and then a reset.

### For the owner to decide
I saw each of these. Most are named in README.md or NOTES.md, and I don't count them as bugs.
- **A device that drops just as a kept pipe finishes can't learn that it did.** Its resume gets
  `bye unknown-key`, just as after a `reject` or an expiry, so its owner may send the document again.
- **A note is dropped until both have confirmed,** though the ticket allows one wherever `reject` is. This
  is the open question in NOTES.md.
- **A device that rejects a large document has to read on until its `bye`.** In a plain pipe, Bob stopped
  reading, sent `reject too big`, and closed half a second later. Ann got only `bye partner-left`. When
  he read on, she got the note, after he'd taken 786,432 bytes that he didn't want.
- **A very slow reader counts as stalled.** One that read 1.5 KB/s without a break was dropped after
  81 s. At 3 KB/s it was still going after 700 s.
- **A flawless copycat got Ann's word** when Bob missed a tap, and Bob got `more`. Only comparing the two
  screens protects her.
- **A stray touch on each device withdrew a six-tap match's word.**
- **Silent connections can keep a device from resuming.** With 999 of them, its resume got `bye busy`.
- **Whoever has a key takes the place** of a connected device, and is sent what that hasn't reported.
- **A note may hold U+2028, or U+202E,** which reverses the text after it on the partner's screen.

### What else I tried, and found right
- Notes at 200 and 201 bytes, on lines of 2,048 and 2,049, with controls, bad UTF-8, and text that looks
  like a command. Huge, signed and malformed numbers. A pause that restarts just one device.
- 180 kept pipes, 30 at a time, with 2 MB each way, commands split at random, and over 5,000 drops and
  resumes. Every document arrived exactly.
- 5,000 resumes against a stalled partner, up to the `busy`, and then a note.
- A thousand commands and a half-close in one write, a chunk that trickled in over 90 s, slow documents
  both ways for 700 s, and a shutdown in mid-document.
- 500 pairs who tap at once and then confirm. All opened, the last after 7 s with 12 taps, and after 38 s
  with 64.

## 2027-01-09, of b79cff8
A second review of the same code, over loopback. I looked at TLS, senders that leave, shutdowns, and
crowds that tap as people do. The three bugs above haven't been fixed, and I saw the same resets.

### Bug
**4. Over TLS, a sender that closes loses the end of its document and its note, though the receiver is
fast and says nothing.**
- Input: the relay has `--cert` and `--key`. Ann and Bob pair as above, with default buffers. In one
  write, Ann sends ten chunks of 1,000 bytes and `done`. She then closes her connection, or just its
  sending side, without TLS's `close_notify`. That's what `close()` and `shutdown(SHUT_WR)` do on
  Python's `ssl` sockets. Nothing is sent to her after `open`.
- Right answer: Bob gets 10,000 bytes, `done` and `bye partner-left`, as he does without TLS. NOTES.md
  says that what a device had sent whole is still delivered, unless it closed both sides and is sent
  something more. README.md does warn her to wait for `bye` before closing, but it also happens when
  she only half-closes, and goes on waiting.
- What happened: in 9 of 40 runs with Python's `ssl`, Bob got 4,000 bytes and `bye partner-left`. With
  `reject wrong file` in place of `done`, he got the same in 9 of 20, with no note. In a kept pipe, the
  `reject` itself can be lost: Bob gets 4,000 bytes and `away`.
- To see it every time: Ann sets `TCP_CORK`, sends `hello` ten times and `done`, and half-closes the TCP
  socket. In 20 of 20 runs Bob got four `hello`s and no `done`, and Ann was reset with no `bye`. Of 16
  chunks of 65,536 bytes, he sometimes lost just the `done`. With `close_notify`, or without TLS, nothing
  was ever lost.

### For the owner to decide
I saw each of these, and don't count them as bugs.
- **In a plain pipe, `bye finished` doesn't mean that the document arrived.** Bob had sent `done`, and
  Ann was told `finished` as soon as she'd sent seven chunks and hers. The relay was then shut down, and
  Bob, who was reading at 30 KB/s, got two chunks (five over TLS). A Bob who paused for 130 s got one.
- **Two people who confirm in time can still expire.** Both were told `confirmed` 50 s after their word,
  just after 900 others had sent 64 taps each. At 60 s they got `bye expired` and `bye partner-left`.
- **A device can be matched with its own old connection.** Ann sent her taps again on a new connection
  while the old one still looked alive, as after a change of network. Her two connections got the word,
  and Bob, who had missed a tap, got `more`.
- **A long-short-long beat counts as irregular.** Twelve taps with gaps of 200 and 600 ms got a word with
  a stranger's 240 and 560, sent 20 s later. Only comparing the screens protects them.
- **A reader that slows down counts as stalled sooner than one that was always slow.** With default
  buffers, one that read 32 MB at full speed and then a steady 5 KB/s was dropped within two minutes.
  At 10 KB/s it got everything, and so did one that read at 4 KB/s from the start.
- **A frozen receiver in a kept pipe needn't count as away.** Ann sent her 262,144 bytes to a Bob who never
  read, and had heard nothing after 150 s. NOTES.md says that he's dropped after a minute, but the
  sockets' buffers can hold all that she may send.

### What else I tried, and found right
- Senders that close cleanly after a document that takes its receiver up to ten minutes, TLS or not.
  Over TLS, receivers at 3 to 20 KB/s that send receipts or answers got the whole document and the note.
- A TLS record sent a byte at a time while data came the other way, handshakes that stall, and a command
  that's split across minutes of slow delivery. Replies took under 10 ms against a nonstop sender.
- 200 random runs of up to seven devices with similar rhythms. Whenever they were at rest, every word
  and every `alone` agreed with a separate scorer.
- 495 pairs who send each tap as it happens, or take 45 s to confirm, some over TLS. Every pipe opened to
  the right partner, and another pair's resumes were answered within 0.3 s throughout.
- 40,000 connections, half of them resumes of one pipe, after which the relay used 4 MB. A resume in a
  pipe's tenth idle minute, a repeated `confirm` or `done`, and a shutdown with a command half sent.
