# Pair by Tapping Together

A TCP relay that joins two devices when their owners tap the same irregular rhythm together. It lines
up each device's taps with everyone else's, and asks for more if the match is doubtful. A clear match
gets a word on both screens, and once both people confirm it, a private two-way pipe.

    stet build
    tmp/main --listen 127.0.0.1:9000

On an open network, add `--cert cert.pem --key key.pem` to serve TLS. If you move the program, take
the stet-tls file beside it too. Nothing is saved.

This plays two devices in bash. Bob's clock is 50 s ahead, and he misses the fifth tap.

```bash
exec 3<>/dev/tcp/127.0.0.1/9000 4<>/dev/tcp/127.0.0.1/9000
echo "taps 0 220 900 1250 2100 2290 2800 3090 3850 4270" >&3
echo "taps 50010 50215 50920 51245 52300 52790 53100 53840 54280" >&4
for device in 3 4; do
  read -u $device           # heard
  read -u $device _ word    # word amber-otter, or another
  echo "confirm $word" >&$device
done
head -n 2 <&3               # confirmed, open
printf 'send 6\nhello\ndone\n' >&3
head -n 5 <&4               # confirmed, open, data 6, hello, done
```

## The protocol
Each command and message is a line. Keep reading while you send, since messages can come at any time,
and the relay reads nothing from a device while it waits to write to it. Wait for `bye` before you
close the connection, or the end of your document may be lost.

| A device sends | Meaning |
|-|-|
| `taps T T …` | Adds taps to its rhythm. Times are whole milliseconds on its own clock, in order, within ±2^53. A dozen taps usually do. A long pause [starts over](#starting-over). |
| `confirm WORD` | Its owner sees this word on both screens. |
| `reject` | The words differ. This ends the attempt for both devices. |
| `send N`, then N bytes | Sends up to 65,536 bytes to the partner. Wait for `open` first. |
| `done` | It has nothing more to send, but still receives. |

| The relay sends | Meaning |
|-|-|
| `heard` | The taps were added. They're judged a second after the last `taps`. |
| `alone` | No other rhythm resembles this one yet. Wait, tap more, or start over. |
| `more` | The rhythm is too short or steady, the match is weak, or a rival is close. Tap some more together. |
| `word WORD` | A clear match. Show the word until `withdrawn`, `open` or `bye`. |
| `withdrawn` | Later taps made the match doubtful. The word and any confirmation of it are void. |
| `confirmed`, `wrong-word` | The answer to `confirm`. A wrong word changes nothing. |
| `open` | Both have confirmed. |
| `data N`, then N bytes | The partner sent these. |
| `done` | The partner has finished. Without this, its document may have been cut off. |
| `bye REASON` | The connection is closing. The reason is `finished` (both sent `done`), `rejected`, `partner-left`, `expired`, `busy`, `shutting-down`, `bad-command`, `taps-out-of-order`, `too-many-taps` or `not-open`. |

## Matching
Only the gaps between taps are compared. Two equal gaps earn 25 points, which falls to 0 when they're
84 ms apart, and then to -40. Clocks may differ in speed by 2% at no cost. A tap that only one device
has costs 30, a bounce within 80 ms is ignored, and a steady beat (a gap within 60 ms of the one
before) earns nothing. A match is clear if it scores at least 120, and at least 50 more than either
device scores with anyone else waiting.

## Starting over
After a false start, both stop for over five seconds, and then tap together.

A tap that's 5,000 ms or more after the device's previous tap begins a new rhythm, and all of its
earlier taps are forgotten. Only the timestamps count, and not when they arrive or how they're split
into lines. The limit of 64 taps is for each rhythm, and taps must be in order across a pause too.

A pause very near five seconds, or one that a missed tap stretches that far, may restart just one
device. The two then start over again.

While a device holds a word, a pause forgets nothing, then or later. So to get rid of a word that
your partner doesn't have, `reject` it and connect again.

## What's proved
**Scores**
- The score is that of the best alignment under the rules above, for any two rhythms, starting from
  their timestamps. Both devices get the same score. src/alignment.stet states the rules.
- Shifting all of one device's timestamps by the same amount changes neither where its rhythm begins
  nor its score with anyone.
- If a rhythm has no bounces, a copy with one tap missed or added scores at most 80 less than a
  perfect one. So the two still match clearly if eight of its gaps aren't steady, and nobody else
  comes within 130 points of a perfect copy. This is for a copy that's otherwise exact, and a slip
  that doesn't change where either rhythm begins.

**Pauses**
- A device's rhythm is the taps that it has sent since it last started over, by the rule above, however
  they were split into lines. Taps are refused only if they're out of order or a rhythm has over 64.
- Once it has started over, its score with anyone is what it would be had it sent only the new taps.
- A device that holds a word forgets no taps. Taps that are accepted can cost it that word only when
  they're judged.
- The tap that starts a third device over never makes a pair's clear match doubtful.

**Pairing**
- Two devices are given a word only when their match is clear, and their pipe opens only if it still
  is. Each is judged on its own latest rhythm.
- When a device is judged, a clear match gets a word if any is free, and a doubtful one loses its
  word. A device that's left without a match is told `alone` if it has tapped enough and no other
  rhythm resembles its own. Otherwise it's told `more`, unless that's already its verdict.
- A pipe opens only after both devices have confirmed the word that they now share. A confirmation
  never carries over to another word or partner, no two pairs hold the same word at once, and no
  device is shown a word twice.
- New taps take a device out of the line to be judged.
- The second confirmation puts the pair in line to be judged. If their match is still clear when
  that happens, the pipe opens.
- Only a goodbye to a device or its partner takes away its place, its pipe or a word whose match is
  still clear.

**Messages**
- A device that follows its `alone`, `more`, `word`, `withdrawn`, `confirmed`, `open`, `done` and
  `bye` messages shows just what the relay holds for it, once it has had them all. None comes out of
  turn, such as `open` before `confirmed`, or data before `open` or after `done`. src/screen.stet
  is that device.
- A connection sends the messages that it collects from its own device's queue, once each and in order,
  up to the first `bye`. Nothing else writes to its socket but the code for a last goodbye, as
  in a shutdown, which is only tested.
- A connection taps, confirms, sends and rejects only as its own device, and as its commands say. Each
  command that it runs reaches the relay. That each one which arrives is run just once is only tested.

**Data**
- Data is accepted through an open pipe until `done`, and never otherwise. It's then queued in order
  for the partner, and for nobody else.
- What a pair sends changes nothing in the relay's state but their own two queues. It makes no
  difference to what another device finds in its queue, or to whether that device is told to wait.
  The compiler checks that nothing else calls the two functions that look in a queue. This says
  nothing of timing or memory, which all devices share.

These proofs are about calls that return, so they don't rule out a panic. Indexes and sums that
aren't proved safe are checked at run time, and a change that panics leaves the state as it was.

## What's only tested
- That anything happens in time: that taps are judged once, a second after the last line, that each
  device in line gets its turn in the order that it joined, and that a connection wakes for its
  messages.
- That other devices are judged again when a rival's taps put their word or their `alone` in doubt.
- That a device's own stray touch leaves its word standing when it's judged, if the two had tapped
  just alike.
- That no free word is likelier to be picked than another.
- That what a slow receiver sends isn't held up by the document that it's receiving.
- When a device is told `bye` and why, including timeouts, a full relay and a shutdown.
- Parsing commands, spelling messages and words, the `heard` and `wrong-word` replies, sockets and
  TLS. The tests include devices that act at once, and slow ones.
- That other devices are sent the very same bytes, whatever document a pair is passing.
- That real partners' rhythms are alike enough, and strangers' aren't. With 200 simulated sloppy
  tappers waiting, at least half match after 12 taps and 95% after 32, and none with a stranger. It
  hasn't been tried on real people's taps.
- That the rules in src/alignment.stet are the ones meant. A plain scorer that shares no
  code with them gives the same scores, on rhythms of up to 64 taps.
- The largest sizes: 1,000 devices with 64 taps each after a false start of 64, and 128 MB each way
  through a pipe.

If such a crowd all taps at once, the last verdict takes about 20 s, while open pipes keep moving.
With every pipe full, the relay uses about 600 MB.
