# Notes

## Open questions about the spec
None.

## Rules that must always hold
1. I'm paired with someone only if we are each other's best match, by a clear margin, among everyone
   who is waiting. That has to hold both when the word appears and when the pipe opens. If it's in
   doubt, I'm asked for more taps.
2. What my clock reads doesn't matter: shifting all my timestamps by the same amount changes neither
   where my rhythm begins nor my score.
3. No data passes until both of us have confirmed the word that is on our screens, in a kept pipe too.
   That goes for the note on a `reject` as well.
4. My partner sees the same word as I do, and nobody else is being shown it.
5. What I send goes to my partner and to nobody else, whole and in order, unless the connection is
   cut off. The pipe is private from other devices. The relay itself sees the bytes, so devices that
   don't trust it have to encrypt them.
6. One missed or doubled tap doesn't keep me from my partner, if our rhythm has nine irregular taps
   and nobody else's is like it. There are two limits:
   - A flawless copycat may outscore a partner who missed a tap, since that costs up to 80 points and
     the margin is 50. I'm then shown a word that my partner doesn't have.
   - A pause very near five seconds, or one that a missed tap stretches that far, may restart just
     one device. We then start over again.
7. What anyone else is sent doesn't depend on what my partner and I send each other, in a kept pipe too.
8. Once I've started over, my score with anyone is just what it would be had I only sent the new taps.
9. A pause alone never takes away a word that I'm being shown. There's one limit: a stray touch while
   I hold a word is a tap like any other. If it lines up badly with a tap of my partner's, it can cost
   40 points and get a weak match withdrawn, and as a 65th tap it disconnects me.
10. In a kept pipe, however often either of us drops and resumes, my partner's document reaches me
    whole and in order, with no byte lost or repeated.
11. Only a connection that gives my key can take my place, and only one acts for me at a time.
12. I'm never told that bytes were delivered unless my partner has reported them.
13. Nobody but my partner ever sees my note.
14. Whatever a note says, it can't pass for data or for another message from the relay.
15. If I keep reading, I get everything that I'm due and then my `bye`, whatever I send meanwhile, unless
    the relay shuts down. README.md says what counts as reading.
16. TLS makes no difference to which of my commands count. README.md has the limits.
17. If we both confirm in time and our match stays clear, a crowd can delay our pipe but can't make us
    expire.

## Other rules that a user would notice
- The thresholds and the margin of 50 were chosen against simulated tappers, and stay until there are
  real recordings. Among 200 simulated devices with 12 taps and no partner, about one in 500 is shown
  a word with a stranger.
- More taps with my partner get a copycat's word withdrawn, but not after a pause of five seconds,
  which restarts only my partner. I then have to reject the word.
- Devices are judged in the order that they joined the line. New taps send a device out of it until
  they settle, but they count at once in any verdict that a rival or a partner brings about.
- A line has at most 2,048 bytes, however many rhythms are on it.
- A rhythm has at most 64 taps, even if a pause later on the same line would forget it. A device that
  sends more is disconnected, and can connect again.
- A pause is measured from the device's previous tap, even if that was a bounce.
- A waiting device expires a minute after it connected, last tapped, was last shown a word or had one
  withdrawn. Once both have confirmed, neither expires before it has been told `open` or `withdrawn`.
- A pipe expires after ten minutes with no data in either direction, and no resume. Receipts don't put
  that off, and the time runs on while one device or both are away.
- When a pipe or a word runs out, one device is told `expired`, and its partner `partner-left`.
- A device must keep reading while it sends. One that stops reading while the relay has more for it, or
  stops partway through a command, is dropped after a minute. If it's still reading, it first gets all
  that it was due.
- The relay holds 1,000 connections, counting those in pipes, or fewer if memory or files are short.
  Over TLS, one too many sees its handshake fail, and not `busy`.
- A connection that has been sent its goodbye is counted until it closes or is dropped. If it was never
  sent any data, it's counted only until its system has taken the goodbye.
- There's no limit for each address on a private network, since a whole hall may share one. So one
  such address can take every connection.
- A sender is slowed to its receiver's pace, unless the receiver is away. So a device whose partner
  has stalled may not be heard until that partner reads, resumes or is dropped.
- Closing a connection, even just its sending side, counts as leaving, and a partner who has a word
  or a plain pipe is then disconnected too. In a kept pipe it counts as dropping out. A device that
  leaves like that is still sent what was queued for it, but no `bye` unless its pipe had already ended.
- A rival's leaving or starting over doesn't pair those who remain. One of them has to tap again.
- A missed or doubled tap can leave a rhythm of fewer than nine taps short of a match. Both devices
  are then asked for more.
- One device may have up to six more stray taps than the other. Taps that one has sent and the other
  hasn't yet, at the end of the rhythm, cost nothing.
- A word is picked evenly from those that are free, and is free again as soon as its pair loses it or
  opens their pipe. So compare the two screens at the same moment.
- A device is never shown the same word twice, even if it starts over. If it has used up all that are
  free, it's asked for more taps until it expires.
- Taps that arrive after the pipe has opened are ignored.
- A pipe is kept if each device's latest confirmation of its word asked for that. A `confirm` that's
  answered `wrong-word` changes nothing.
- Any single word after `confirm` but the one shown is a `wrong-word`, even `keep`, or bytes that aren't
  UTF-8. With no word, or with anything but `keep` after it, the line is a `bad-command`.
- The count in `got` or `resume` may be any whole number, so one that's negative or huge is a
  `bad-count`. Anything else is a `bad-command`. A key is matched exactly as it was given, and is checked
  before the count.
- The relay takes a device's word for what it has, even for bytes that it hasn't been sent yet.
- A device that's away isn't told why its pipe ended. Its key just gets `unknown-key`.
- A resume that replaces a live connection needs no place among the 1,000 who are away.
- A resume needs a free connection like any other, so a full relay answers it `busy`.
- A resume is also answered `busy`, and changes nothing, while 10,000 messages are waiting for a
  partner who has stalled. That takes over 3,000 resumes, and ends when the partner reads, resumes or
  is dropped.
- The white space that's trimmed from a note is what parts the words of any command: spaces, tabs,
  carriage returns and form feeds. Other Unicode spaces are part of the note. The 200 bytes are counted
  after trimming, and the whole line still has to fit in 2,048.
- A note passes from the moment of the second confirmation, even if `open` hasn't been sent yet. Before
  that it's dropped, but one that isn't allowed is still a `bad-command`.
- If both devices reject at once, only the first that the relay reads counts, so one note at most arrives.
