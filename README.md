# Pair by Tapping Together

This is a TCP relay for two people who want to pass a document between their devices without spelling
out a code, as at a noisy trade counter. They tap an irregular rhythm together, and each device sends
its own tap times. The relay lines those up with everyone else's, and asks for more if the match is
doubtful. A clear match gets a word on both screens, and once both people confirm it, their devices get
a private two-way pipe.

## Running it
These commands build the relay and start it. It runs until you stop it, and saves nothing.

    stet build
    tmp/main --listen 127.0.0.1:9000

On an open network, add `--cert cert.pem --key key.pem` to serve TLS. If you move the program, take
the stet-tls file beside it too.

## Pairing two devices
Each device connects and sends its taps. Both are shown a word, each confirms it, and their pipe opens.
To play both devices, run this in bash, in another terminal. Ann's connection is 3 and Bob's is 4. His
clock is 50 s ahead of hers, and he misses the fifth tap.

```bash
exec 3<>/dev/tcp/127.0.0.1/9000 4<>/dev/tcp/127.0.0.1/9000
echo "taps 0 220 900 1250 2100 2290 2800 3090 3850 4270" >&3
echo "taps 50010 50215 50920 51245 52300 52790 53100 53840 54280" >&4
for device in 3 4; do
  read -u $device           # heard
  read -u $device _ word    # word amber-otter, or another
  echo "confirm $word" >&$device
done
read -u 3; read -u 3        # confirmed, open
printf 'send 6\nhello\ndone\n' >&3
echo done >&4
cat <&4
exec 3<&- 4<&-
```

After a second, it prints the rest of what Bob is sent.

    confirmed
    open
    data 6
    hello
    done
    bye finished

## What's proved and what's only tested
These rules are proved, for any taps and any order of commands:
- Two devices are paired only when each is the other's best match by a clear margin.
- Shifting all of one device's timestamps by the same amount never changes its score.
- No data or note passes until both people have confirmed the same word.
- The data that a device sends is queued or held for its partner, in order, and for nobody else.
- When a device resumes a [kept pipe](#kept-pipes), its partner's document is queued from just the byte
  that it asks for. Only a connection that gives that device's key can take its place.

The proofs begin with a command that has been parsed, and stop where a message is handed to the
connection. So parsing, sockets and TLS are only tested, and so is whether a message then arrives.
Timing is only tested too, as are the largest sizes. The matching has been tried on simulated tappers,
and never on real people's taps.

The last two sections give [the proofs](#the-proofs-in-detail) and [the tests](#the-tests-in-detail) in
detail. To check them all, run `stet prove --thorough` and `stet test --thorough --scripts`.

## The protocol
Each command and message is a line. Keep reading while you send, since messages can come at any time,
and the relay reads nothing from a device while it waits to write to it. Wait for `bye` before you
close the connection, or the end of your document may be lost.

| A device sends | Meaning |
|-|-|
| `taps T T …` | Adds taps to its rhythm. Times are whole milliseconds on its own clock, in order, within ±2^53. A dozen taps usually do. A long pause [starts over](#starting-over). |
| `confirm WORD` | Its owner sees this word on both screens. |
| `confirm WORD keep` | The same, and it asks for a [kept pipe](#kept-pipes). |
| `reject` | The words differ. This ends the attempt for both devices. |
| `reject NOTE` | The same, and it [tells the partner why](#saying-why). |
| `send N`, then N bytes | Sends up to 65,536 bytes to the partner. Wait for `open` first. |
| `done` | It has nothing more to send, but still receives. |

| The relay sends | Meaning |
|-|-|
| `heard` | The taps were added. They're judged a second after the last `taps`. |
| `alone` | No other rhythm resembles this one yet. Wait, tap more, or start over. |
| `more` | The rhythm is too short or steady, the match is weak, or a rival is close. Tap some more together. |
| `word WORD` | A clear match. Show the word until `withdrawn`, `open` or `bye`. |
| `withdrawn` | Later taps made the match doubtful. The word and any confirmation of it are void, and the device has a fresh minute. |
| `confirmed`, `wrong-word` | The answer to `confirm`. A wrong or misspelt word changes nothing. |
| `open` | Both have confirmed. On a busy relay this can take a while, and neither expires meanwhile. |
| `data N`, then N bytes | The partner sent these. |
| `done` | The partner has finished. Without this, its document may have been cut off. |
| `bye REASON` | The connection is closing. The reason is `finished` (both sent `done`), `rejected`, `partner-left`, `expired`, `busy`, `shutting-down`, `bad-command`, `taps-out-of-order`, `too-many-taps` or `not-open`. Kept pipes add a few more. |
| `bye rejected NOTE` | The partner rejected, and gave this reason. |

## The end of a connection
When a pipe ends, a device that keeps reading gets all that it's due, and then its `bye`. Whatever it
sends after the end is ignored. Only a shutdown, which takes at most 4 s, cuts that short.

The relay can see only what a device's system takes in, and drops the device if that stops for a minute.
Once the system has taken everything, the device has a minute more to read it, or two seconds if it was
never sent any data. While it keeps sending, a large document gets longer: the time that it would take
at 10 KB/s, up to ten minutes. Input that's later than that resets the connection, and some systems then
discard what's unread.

When a device closes, or closes just its sending side, every command that it had sent whole counts, and
half a command doesn't. That's the same over TLS, with or without `close_notify`. There are two limits:
- A device that closes both sides is reset if it has left a message unread or is sent another, even a
  receipt. The commands that the relay hadn't yet run may then be lost, with or without TLS.
- Over TLS, a command has been sent only once the whole record that holds its last byte has been.

## Saying why
A device that gives up on a document can say why, as in `reject too big for this phone`. It gets a
plain `bye rejected`. Its partner gets all that it was already due, and then
`bye rejected too big for this phone`.

- The note is the rest of the line, less the ASCII white space at its ends. If nothing is left, it's a
  plain `reject`.
- It's UTF-8 of at most 200 bytes, with no control characters (U+0000 to U+001F, and U+007F to
  U+009F). Any other note is a `bad-command`.
- It isn't part of the document, so it's allowed after `done`, and however far ahead the device is.
- Like any data, it doesn't pass until both have confirmed. Before that, the partner gets a plain
  `bye rejected`. A partner who's away never gets it.

The words are the partner's and not the relay's, so show them as that. End a line only at a newline
byte, since a note may hold Unicode's other line separators, such as U+2028. It may also hold U+202E,
which reverses the text after it on a screen.

## Kept pipes
A kept pipe has receipts, and can be picked up again after a dropped connection. It opens if both
devices' latest confirmations had `keep`. Otherwise the pipe is a plain one, with none of what follows.

| A device sends | Meaning |
|-|-|
| `got N` | It has the first N bytes of its partner's document. This is allowed after `done`. |
| `resume KEY N` | It takes its place again, and reports N as `got` does. This must be a connection's first command. |

| The relay sends | Meaning |
|-|-|
| `open KEY` | This replaces `open`. The key is 32 hex digits, is this device's alone, and works until the pipe ends. |
| `delivered N` | The partner has raised its count to N. |
| `away`, `back` | The partner has dropped out, or has resumed. |
| `resumed S D`, `resumed S D done` | The relay has taken S bytes from this device, which sends on from there, and its partner has reported D of them. With `done`, the relay has that too. Next come `away` if the partner is away, the partner's document after its first N bytes, and `done` if the partner has sent it. |
| `bye finished` | Both have sent `done` and reported every byte, and neither is away. |
| `bye bad-count` | N was lower than before, or more than the partner has sent. |
| `bye too-far-ahead` | A `send` would have gone over 262,144 bytes ahead of the partner's reports. So wait for `delivered`, and send `got` as you receive. |
| `bye unknown-key` | No open pipe has that key. |
| `bye replaced` | Another connection has resumed with this device's key. Nothing more from this one counts. |

**Anyone who learns a key can take that device's place,** even while it's connected. They can then
read what it hasn't reported, and send as that device. So keep keys secret, and use TLS on an open
network.

A device is away once its connection closes, breaks or is dropped for stalling. No part of a half-sent
`send` counts. Its place is held for two minutes from each drop, and then its partner gets
`bye partner-left`. Both may be away at once. At most 1,000 devices can be away, besides the 1,000
connections, and one more drop ends its own pipe.

It's worth resuming after `bye expired`. A device that's dropped partway through a command is told
that, though its place is held. If the pipe really has ended, well or badly, the answer is
`bye unknown-key`.

A `resume` that's refused closes only that connection. Any other refused command, `reject`, ten idle
minutes or a shutdown ends the pipe for both.

Here Bob drops out when he has three of Ann's bytes, and resumes.

```bash
exec 3<>/dev/tcp/127.0.0.1/9000 4<>/dev/tcp/127.0.0.1/9000
for device in 3 4; do echo "taps 0 220 900 1250 2100 2290 2800 3090 3850 4270" >&$device; done
for device in 3 4; do
  read -u $device
  read -u $device _ word
  echo "confirm $word keep" >&$device
done
read -u 4; read -u 4 _ key  # confirmed, open KEY
printf 'send 6\nhello\n' >&3
exec 4<&-
head -n 3 <&3               # confirmed, open KEY, away
exec 4<>/dev/tcp/127.0.0.1/9000
echo "resume $key 3" >&4
head -n 3 <&4               # resumed 0 0, data 3, lo
head -n 2 <&3               # back, delivered 3
exec 3<&- 4<&-
```

## Matching
Only the gaps between taps are compared. Two equal gaps earn 25 points, which falls to 0 when they're
84 ms apart, and then to -40. Clocks may differ in speed by 2% at no cost. A tap that only one device
has costs 30, a bounce within 80 ms is ignored, and a steady beat (a gap within 60 ms of the one
before) earns nothing. A match is clear if it scores at least 120, and at least 50 more than either
device scores with anyone else waiting.

## Starting over
After a false start, both stop for over five seconds, and then tap together.

A tap that's 5,000 ms or more after the device's previous tap begins a new rhythm, and all of its
earlier taps are forgotten. Only the timestamps count, and not when they arrive or how they're split
into lines. The limit of 64 taps is for each rhythm, and taps must be in order across a pause too.

A pause very near five seconds, or one that a missed tap stretches that far, may restart just one
device. The two then start over again.

While a device holds a word, a pause forgets nothing, then or later. So to get rid of a word that
your partner doesn't have, `reject` it and connect again.

## Limits
- In a plain pipe, `bye finished` doesn't mean that the document arrived. Only a kept pipe's receipts say
  that.
- A device that drops just as a kept pipe finishes gets `unknown-key`, and can't tell that it ended well.
- A device that stops reading may lose its own `reject` and note. So read on until `bye`.
- A reader of only a few KB/s may count as stalled, and one that was fast and slows down does so sooner.
  One that read 1.5 KB/s was dropped, and so was one that fell to 5 KB/s after 32 MB. At 10 KB/s, that
  one got everything.
- A frozen reader in a kept pipe may not count as away, since the sockets' buffers can hold all that its
  partner may send.
- A resume needs a free connection like any other, so a full relay answers it `busy`. Even connections
  that send nothing can fill the relay, until they expire.
- A device that taps again on a new connection can match its own old one, while its partner is asked
  for more.
- A beat that just alternates long and short counts as irregular, though strangers may share it. Only
  comparing the two screens protects against that.
- If 1,000 devices all send 64 taps at once, the last verdict takes 20 to 50 s, depending on the machine,
  while open pipes keep moving.
- With every pipe full, the relay uses about 600 MB. With 262,144 bytes held for each of 2,000 devices
  in kept pipes, it uses about 570 MB.

## The proofs in detail
The relay keeps a queue of messages for each device, and a line of devices whose taps are to be judged.
Where this section says that a device is told something, the message is put in its queue.

**Scores**
- The score is that of the best alignment under the rules above, for any two rhythms, starting from
  their timestamps. Both devices get the same score. src/alignment.stet states the rules.
- Shifting all of one device's timestamps by the same amount changes neither where its rhythm begins
  nor its score with anyone.
- If a rhythm has no bounces, a copy with one tap missed or added scores at most 80 less than a
  perfect one. So the two still match clearly if eight of its gaps aren't steady, and nobody else
  comes within 130 points of a perfect copy. This is for a copy that's otherwise exact, and a slip
  that doesn't change where either rhythm begins.

**Pauses**
- A device's rhythm is the taps that it has sent since it last started over, by the rule above, however
  they were split into lines. Taps are refused only if they're out of order or a rhythm has over 64.
- Once it has started over, its score with anyone is what it would be had it sent only the new taps.
- A device that holds a word forgets no taps. Adding taps never takes its word away, though judging the
  match again may.
- The tap that starts a third device over never makes a pair's clear match doubtful.

**Pairing**
- Two devices are given a word only when their match is clear, and their pipe opens only if it still
  is. Each is judged on its own latest rhythm.
- When a device is judged, a clear match gets a word if any is free, and a doubtful one loses its word.
- A device that's judged to have no match is told `alone` if it has tapped enough and no other rhythm
  resembles its own. Otherwise it's told `more`, unless it has been since it last tapped.
- A pipe opens only after both devices have confirmed the word that they now share. It's a kept pipe if
  both of their latest confirmations had `keep`, and a plain one otherwise.
- A confirmation never carries over to another word or partner. No two pairs hold the same word at once,
  and no connection is shown a word twice.
- New taps take a device out of the line to be judged.
- The second confirmation puts the pair in line to be judged. If their match is still clear when
  that happens, the pipe opens.
- A device goes on waiting, and keeps its pipe or a word whose match is still clear. That ends only if
  it or its partner is told `bye`, leaves or is away, or if another connection resumes with its key.

**Messages**
- Once a device has had all its messages, it knows just where it stands: its verdict, its word, whether
  it has confirmed, and the state of its pipe. src/screen.stet is such a device.
- No message comes out of turn, such as `open` before `confirmed`, or data before `open` or after `done`.
- A connection is handed its own device's messages, once each and in order, up to the first `bye`.
  Nothing else is written to it but a last goodbye, as in a shutdown.
- A command to tap, confirm, send, report or reject acts only for the device that sent it, and with the
  values that it gave. That each command is read correctly and run just once is only tested.

**Data**
- A `send` is accepted if the pipe is open, the device hasn't sent `done`, and it wouldn't get too far
  ahead in a kept pipe. Any other is refused.
- Its data is queued in order for the partner, or held while the partner is away, and for nobody else.
- What a pair sends makes no difference to another device's messages, to whether that device has to wait
  to send, or to whether its key is accepted. This says nothing of what all devices share: time, memory,
  and the room for connections and for devices that are away.

**Notes**
- A `reject` queues a goodbye for the device and for any partner that's connected, after all that they
  were due. If both have confirmed, the partner's goodbye has the note, unchanged. No other goodbye does.
- Whatever its note says, a `reject` leaves every other device's queue and place as they were.
- A note is spelled as `bye rejected `, the note and a newline, with no other byte below a space. So it
  can't end its line early, and pass for data or another message. Picking the note out of its command,
  and just which notes are refused, is only tested.

**Kept pipes**
- However often either device drops, the data queued for a connection is exactly its partner's
  document: from the start, or after `resume KEY N`, all but the first N bytes.
- `resumed` says just how many bytes the relay has taken from the device, and whether it has its `done`.
- A key is made by spelling 16 fresh random bytes from the system, as 32 hex digits.
- Each place has a key of its own, and one connection at most. It passes to another only by a `resume`
  with that key, and the old connection is then left with no pipe. A resume that's refused changes
  nothing for the pair, and one that's accepted touches no other pair.
- If the relay has room for a new connection, it accepts a resume with a key and a good count, unless
  the partner has stalled with 10,000 messages waiting (see NOTES.md).
- The count that a device is told was delivered is the one that its partner last gave in a `got` or a
  `resume`. It never goes down or past what was sent, and no device gets over 262,144 bytes ahead of it.
- A `done` or a `got` finishes the pipe just when both devices are done, have reported every byte and
  are connected. A `resume` can finish it only if both are done, and the rest of that rule is only
  tested for a `resume`.

The proofs don't rule out a panic, which is a failed check at run time, such as of an index or a sum. A
step that panics leaves the relay's state as it was.

## The tests in detail
Everything in this section is only tested. The tests include devices that act at once, and slow ones.

**Timing**
- Taps are judged once, a second after the last line, and each device in line gets its turn in the order
  that it joined. A connection wakes for its messages.
- Two who have both confirmed don't expire, however late they're judged.
- What a slow receiver sends isn't held up by the document that it's receiving.

**Matching**
- Other devices are judged again when a rival's taps put their word or their `alone` in doubt.
- A device's own stray touch leaves its word standing when it's judged, if the two had tapped just alike.
- No free word is likelier to be picked than another.
- Partners' rhythms are alike enough, and strangers' aren't, in a simulation. With 200 sloppy
  tappers waiting, at least half match after 12 taps and 95% after 32, and none with a stranger.
- The rules in src/alignment.stet are the ones meant. A plain scorer that shares no code with them gives
  the same scores, on rhythms of up to 64 taps.

**Connections**
- Commands are parsed, and messages and words are spelled, as the protocol says. The `heard` and
  `wrong-word` replies are sent when they should be, and sockets and TLS carry it all.
- A device is told `bye` when it should be for every other reason than a `reject`, including timeouts, a
  full relay and a shutdown.
- A slow receiver gets all that it's due whatever it sends, and one that stalls is dropped. The cases
  that take minutes on real sockets are in slow/sockets.sh.
- A device's last commands count when it closes, with TLS as without.
- Other devices are sent the very same bytes, whatever document a pair is passing.

**Kept pipes**
- A closed or stalled connection counts as a drop, its place is held for two minutes, and at most 1,000
  devices are away.
- Half a `send` doesn't count. A resume has to be a connection's first command, its messages come in the
  order given above, and its chunks are at most 65,536 bytes.
- Each key is sent to its own device as it was made, with no part fixed, and a relay that's started again
  gives new ones.

**The largest sizes**
- A crowd of 1,000 devices pairs up after a false start. Each rhythm has 32 taps in `stet test --scripts`,
  and all 64 in slow/crowd.sh.
- A plain pipe carries 128 MB each way. A kept one carries 128 MB with 512 resumes, and 262,144 chunks of
  one byte.
- The relay holds 1,000 devices that are away beside 1,000 that are connected, with 262,144 bytes for
  each.
- Hundreds of pipes at once pass a note of 200 bytes, on a line of 2,048.
