# Notes

## Open questions about the spec
- **Is a pair made when the word appears, or when the pipe opens?** We take it as both. The match has
  to be clear at each moment, so a rival who turns up in between gets the word withdrawn.
- **How private is "private"?** We take it to mean that no other device can read or write the pipe.
  The relay itself sees the bytes, so devices that don't trust it have to encrypt them.
- **What is a clear margin?** The spec gives no numbers. Ours were chosen against simulated tappers,
  and should be tried on recordings of real ones.
- **Should a missed tap be forgiven against a flawless copycat?** It costs up to 80 points and the
  margin is 50, so if my partner misses a tap and someone else copies mine exactly, I can be shown a
  word with the copycat. The relay can't tell who is who. My partner has no word, so I don't
  confirm, and more taps put it right. A margin above 80 would prevent this, but would take more taps
  to meet.

## Rules that must always hold
1. I'm paired with someone only if we are each other's best match, by a clear margin, among everyone
   who is waiting. If that's in doubt, I'm asked for more taps.
2. What my clock reads doesn't matter: shifting all my timestamps by the same amount never changes my
   score.
3. No data passes until both of us have confirmed the word that is on our screens.
4. My partner sees the same word as I do, and nobody else is being shown it.
5. What I send goes to my partner and to nobody else, whole and in order.
6. One missed or doubled tap doesn't keep me from my partner.
7. What anyone else is sent doesn't depend on what my partner and I send each other.

## Other rules that a user would notice
- A device has at most 64 taps in all. One that sends more is disconnected, and can start again.
- A waiting device expires a minute after it connected, last tapped or was last shown a word.
- A pipe expires after ten minutes with no data in either direction.
- A device that stops reading, or stops partway through a command, is dropped after a minute.
- The relay holds 1,000 connections, counting those in pipes, or fewer if memory or files are short.
- A sender is slowed to its receiver's pace.
- Closing a connection, even just its sending side, counts as leaving. What it had sent whole is still
  delivered, and a partner who has a word or a pipe is then disconnected too.
- A rival's leaving doesn't pair those who remain. One of them has to tap again.
- A missed or doubled tap can leave a rhythm of fewer than nine taps short of a match. Both devices
  are then asked for more.
- One device may have up to six more stray taps than the other. Taps that one has sent and the other
  hasn't yet, at the end of the rhythm, cost nothing.
- A device is never shown the same word twice. If it has used up all that are free, it's asked for more
  taps until it expires.
- Taps that arrive after the pipe has opened are ignored.
