# Pair by Tapping Together

A TCP relay that joins two devices when their owners tap the same irregular rhythm together. It lines
up each device's taps with everyone else's, and asks for more if the match is doubtful. A clear match
gets a word on both screens, and once both people confirm it, a private two-way pipe.

    stet build
    tmp/main --listen 127.0.0.1:9000

On an open network, add `--cert cert.pem --key key.pem` to serve TLS. If you move the program, take
the stet-tls file beside it too. Nothing is saved.

This plays two devices in bash. Bob's clock is 50 s ahead, and he misses the fifth tap.

```bash
exec 3<>/dev/tcp/127.0.0.1/9000 4<>/dev/tcp/127.0.0.1/9000
echo "taps 0 220 900 1250 2100 2290 2800 3090 3850 4270" >&3
echo "taps 50010 50215 50920 51245 52300 52790 53100 53840 54280" >&4
for device in 3 4; do
  read -u $device           # heard
  read -u $device _ word    # word amber-otter, or another
  echo "confirm $word" >&$device
done
head -n 2 <&3               # confirmed, open
printf 'send 6\nhello\ndone\n' >&3
head -n 5 <&4               # confirmed, open, data 6, hello, done
```

## The protocol
Each command and message is a line. Keep reading while you send, since messages can come at any time.

| A device sends | Meaning |
|-|-|
| `taps T T …` | Adds taps to its rhythm. Times are whole milliseconds on its own clock, in order, within ±2^53. A dozen taps usually do. |
| `confirm WORD` | Its owner sees this word on both screens. |
| `reject` | The words differ. This ends the attempt for both devices. |
| `send N`, then N bytes | Sends up to 65,536 bytes to the partner. Wait for `open` first. |
| `done` | It has nothing more to send, but still receives. |

| The relay sends | Meaning |
|-|-|
| `heard` | The taps were added. They're judged a second after the last `taps`. |
| `alone` | No other rhythm resembles this one yet. Wait, or tap more. |
| `more` | The rhythm is too short or steady, the match is weak, or a rival is close. Tap some more together. |
| `word WORD` | A clear match. Show the word until `withdrawn`, `open` or `bye`. |
| `withdrawn` | Later taps made the match doubtful. The word and any confirmation of it are void. |
| `confirmed`, `wrong-word` | The answer to `confirm`. A wrong word changes nothing. |
| `open` | Both have confirmed. |
| `data N`, then N bytes | The partner sent these. |
| `done` | The partner has finished. Without this, its document may have been cut off. |
| `bye REASON` | The connection is closing. The reason is `finished` (both sent `done`), `rejected`, `partner-left`, `expired`, `busy`, `shutting-down`, `bad-command`, `taps-out-of-order`, `too-many-taps` or `not-open`. |

## Matching
Only the gaps between taps are compared. Two equal gaps earn 25 points, which falls to 0 when they're
84 ms apart, and then to -40. Clocks may differ in speed by 2% at no cost. A tap that only one device
has costs 30, a bounce within 80 ms is ignored, and a steady beat earns nothing. A match is clear if
it scores at least 120, and at least 50 more than either device scores with anyone else waiting.

## What's proved
- Two devices are given a word only when their match is clear, and their pipe opens only if it still is.
- Shifting all of one device's timestamps by the same amount never changes its score with anyone.
- A pipe opens only after both devices have confirmed the word that they now share. A confirmation
  never carries over to another word or partner, and no two pairs hold the same word at once.
- Data is accepted only through an open pipe. It's then queued in order for the partner, and for nobody else.

Those are about the relay's state. These are only tested:
- Parsing commands and passing them to that state, sending each device the right messages, writing
  the queued data to its socket, timeouts and TLS. The tests include devices that act at once, and slow ones.
- That the score is the best alignment, that it forgives a missed or doubled tap, and that true
  partners do get paired. With 200 simulated sloppy tappers waiting, at least half match after 12
  taps and 95% after 32, and none with a stranger. It hasn't been tried on real people's taps.
- The largest sizes: 1,000 devices with 64 taps each, and 128 MB each way through a pipe.

If such a crowd all taps at once, the last verdict takes about 10 s, while open pipes keep moving.
With every pipe full, the relay uses about 400 MB.
