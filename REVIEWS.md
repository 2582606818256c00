# Reviews

## 2027-01-09, of 4258af7
I ran the built relay over loopback, with and without TLS.

### Bugs
In each, Ann and Bob both send `taps 0 220 900 1250 2100 2290 2800 3090 3850 4270 4450 5080`, confirm,
and get `open`. A chunk is `send 65536` and that many bytes. Bob's socket has a receive buffer of
65,536 bytes (`SO_RCVBUF`, set before he connects), so that loopback can't swallow the whole document.
The first two also showed with Linux's default buffer. There's no TLS: with it, the first two didn't
happen.

**1. A slow receiver that sends receipts loses the note, and half of what it was due.**
- Input: in a kept pipe, Ann sends four chunks and `reject wrong file`. After each `data` message, Bob
  takes 3 s, sends `got N`, and reads on. Reading steadily at 10, 20 or 30 KB/s, with a `got` for each
  chunk, does the same.
- Right answer: Bob gets all 262,144 bytes, and then `bye rejected wrong file`. README.md says that the
  partner "gets all that it was already due, and then" the note. Bob does just what it asks: he sends
  `got` as he receives, waits for `bye`, and never stops reading for anything near a minute.
- What happened: Bob got 131,072 bytes, and then his connection was reset, with no note and no `bye`.
  Ann got `bye rejected`. If Bob sends no receipts, or reads at 50 KB/s, he gets everything. A plain pipe
  fails too: of 16 chunks, a Bob who read at 20 KB/s and answered each with `ok` got 12, and no note.

**2. The sender is told `bye finished`, and the receiver loses most of the document to a stray tap.**
- Input: in a plain pipe, Bob sends `done`. Ann sends four chunks and `done`. Bob reads at 20 KB/s, or
  waits before he reads, and 3 s after Ann's `done` he sends `taps 99999`.
- Right answer: Bob gets 262,144 bytes, `done` and `bye finished`. NOTES.md says that taps which arrive
  after the pipe has opened are ignored, and rule 5 that what I send arrives whole.
- What happened: Ann got `done` and `bye finished`, so she has no warning. Bob got two whole chunks (one,
  if he waited), and then a reset. Without the tap he gets everything.

**3. A slow receiver that answers loses the end of a document whose sender has left.**
- Input: in a plain pipe, Ann sends eight chunks and `done`, and closes only her sending side. After each
  `data` message, Bob takes 3 s, sends `ok` as data, and reads on.
- Right answer: Bob gets 524,288 bytes, `done` and `bye partner-left`. NOTES.md says that what a device
  had sent whole is still delivered, unless it closed both sides.
- What happened: Bob got 262,144 bytes, and then a reset.

### For the owner to decide
I saw each of these. Most are named in README.md or NOTES.md, and I don't count them as bugs.
- **A device that drops just as a kept pipe finishes can't learn that it did.** Its resume gets
  `bye unknown-key`, just as after a `reject` or an expiry, so its owner may send the document again.
- **A note is dropped until both have confirmed,** though the ticket allows one wherever `reject` is. This
  is the open question in NOTES.md.
- **A device that rejects a large document has to read on until its `bye`.** In a plain pipe, Bob stopped
  reading, sent `reject too big`, and closed half a second later. Ann got only `bye partner-left`. When
  he read on, she got the note, after he'd taken 786,432 bytes that he didn't want.
- **A very slow reader counts as stalled.** One that read 1.5 KB/s without a break was dropped after
  81 s. At 3 KB/s it was still going after 700 s.
- **A flawless copycat got Ann's word** when Bob missed a tap, and Bob got `more`. Only comparing the two
  screens protects her.
- **A stray touch on each device withdrew a six-tap match's word.**
- **Silent connections can keep a device from resuming.** With 999 of them, its resume got `bye busy`.
- **Whoever has a key takes the place** of a connected device, and is sent what that hasn't reported.
- **A note may hold U+2028, or U+202E,** which reverses the text after it on the partner's screen.

### What else I tried, and found right
- Notes at 200 and 201 bytes, on lines of 2,048 and 2,049, with controls, bad UTF-8, and text that looks
  like a command. Huge, signed and malformed numbers. A pause that restarts just one device.
- 180 kept pipes, 30 at a time, with 2 MB each way, commands split at random, and over 5,000 drops and
  resumes. Every document arrived exactly.
- 5,000 resumes against a stalled partner, up to the `busy`, and then a note.
- A thousand commands and a half-close in one write, a chunk that trickled in over 90 s, slow documents
  both ways for 700 s, and a shutdown in mid-document.
- 500 pairs who tap at once and then confirm. All opened, the last after 7 s with 12 taps, and after 38 s
  with 64.
