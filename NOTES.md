# Notes

## Open questions about the spec
- **Must a stray touch cost nothing even when it disagrees with my partner's taps?** While I hold a
  word, it's a tap like any other, with or without a pause. If it lines up badly with a tap of my
  partner's, such as a stray touch of their own, it can cost 40 points, which gets a weak match
  withdrawn, as rule 1 requires. As a 65th tap, it disconnects me. Ignoring taps that follow a pause
  while I hold a word would prevent both, but they could then never correct the word.
- **Is a pair made when the word appears, or when the pipe opens?** We take it as both. The match has
  to be clear at each moment, so a rival who turns up in between gets the word withdrawn.
- **How private is "private"?** We take it to mean that no other device can read or write the pipe.
  The relay itself sees the bytes, so devices that don't trust it have to encrypt them.
- **What is a clear margin?** The spec gives no numbers. Ours were chosen against simulated tappers,
  and should be tried on recordings of real ones. Among 200 simulated devices with 12 taps and no
  partner, about one in 500 is shown a word with a stranger.
- **Should a missed tap be forgiven against a flawless copycat?** It costs up to 80 points and the
  margin is 50, so if my partner misses a tap and someone else copies mine exactly, I can be shown a
  word with the copycat. The relay can't tell who is who. My partner has no word, so I don't
  confirm, and more taps put it right. A margin above 80 would prevent this, but would take more taps
  to meet. In simulation with 12 taps, a margin of 85 cuts the words that a copycat as good as my
  partner gets from 19% to 7%, and the true pairs who match at once from 69% to 65%.
- **Must a device be able to send while it isn't reading?** We take it that it needn't. If it stops
  reading until a large write is over, while a document is coming in, it's dropped after a minute.
  Allowing that would take a second task for each connection.
- **May one address take every connection?** One on a private network can, even by staying silent,
  and everyone else is then told `busy`. A limit for each address would stop that, but would also
  turn away a hall full of devices behind one router.

## Rules that must always hold
1. I'm paired with someone only if we are each other's best match, by a clear margin, among everyone
   who is waiting. If that's in doubt, I'm asked for more taps.
2. What my clock reads doesn't matter: shifting all my timestamps by the same amount changes neither
   where my rhythm begins nor my score.
3. No data passes until both of us have confirmed the word that is on our screens.
4. My partner sees the same word as I do, and nobody else is being shown it.
5. What I send goes to my partner and to nobody else, whole and in order.
6. One missed or doubled tap doesn't keep me from my partner, if our rhythm has nine irregular taps
   and nobody else's is like it.
7. What anyone else is sent doesn't depend on what my partner and I send each other.
8. Once I've started over, my score with anyone is just what it would be had I only sent the new taps.
9. A pause alone never takes away a word that I'm being shown.

## Other rules that a user would notice
- A rhythm has at most 64 taps, even if a pause later on the same line would forget it. A device that
  sends more is disconnected, and can connect again.
- A pause is measured from the device's previous tap, even if that was a bounce.
- A waiting device expires a minute after it connected, last tapped or was last shown a word.
- A pipe expires after ten minutes with no data in either direction.
- When a pipe or a word runs out, one device is told `expired`, and its partner `partner-left`.
- A device that stops reading, or stops partway through a command, is dropped after a minute.
- The relay holds 1,000 connections, counting those in pipes, or fewer if memory or files are short.
  Over TLS, one too many sees its handshake fail, and not `busy`.
- A sender is slowed to its receiver's pace.
- Closing a connection, even just its sending side, counts as leaving, and a partner who has a word
  or a pipe is then disconnected too. What it had sent whole is still delivered, unless it closed
  both sides and is sent something more, which resets the connection.
- A rival's leaving or starting over doesn't pair those who remain. One of them has to tap again.
- A missed or doubled tap can leave a rhythm of fewer than nine taps short of a match. Both devices
  are then asked for more.
- One device may have up to six more stray taps than the other. Taps that one has sent and the other
  hasn't yet, at the end of the rhythm, cost nothing.
- A word is picked evenly from those that are free, and is free again as soon as its pair loses it or
  opens their pipe. So compare the two screens at the same moment.
- A device is never shown the same word twice, even if it starts over. If it has used up all that are
  free, it's asked for more taps until it expires.
- Taps that arrive after the pipe has opened are ignored.
