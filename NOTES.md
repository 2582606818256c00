# Notes

## Rules that must always hold
1. I'm paired with someone only if we are each other's best match, by a clear margin, among everyone
   who is waiting. That has to hold both when the word appears and when the pipe opens. If it's in
   doubt, I'm asked for more taps.
2. My score with anyone depends only on the gaps between my taps since I last started over. Shifting
   all my timestamps by the same amount changes neither where my rhythm begins nor my score, and a false
   start leaves it just what it would be had I only sent the new taps.
3. One missed or doubled tap doesn't keep me from my partner, if our rhythm has nine irregular taps
   and nobody else's is like it. Besides README.md's limit on pauses, there's one more: a flawless
   copycat may outscore a partner who missed a tap, since that costs up to 80 points and the margin is
   50. I'm then shown a word that my partner doesn't have.
4. My partner sees the same word as I do, and nobody else is being shown it.
5. A pause alone never takes away a word that I'm being shown. There's one limit: a stray touch while
   I hold a word is a tap like any other. If it lines up badly with a tap of my partner's, it can cost
   40 points and get a weak match withdrawn, and as a 65th tap it disconnects me.
6. If we both confirm in time and our match stays clear, a crowd can delay our pipe but can't make us
   expire.
7. No data passes, in either kind of pipe, until both of us have confirmed the word that is on our
   screens. That goes for the note on a `reject` as well.
8. What I send, whether it's data or a note, reaches my partner and nobody else.
   - No other device ever sees it, or is sent anything that depends on it. This has no exception. The
     relay itself sees the bytes, so devices that don't trust it have to encrypt them.
   - If my partner keeps reading, it gets all that it's due, whole and in order, and then its `bye`,
     whatever it sends meanwhile. Only a connection that's cut off, or a shutdown, can stop that short.
     README.md says what counts as reading.
   - In a kept pipe, no byte is lost or repeated, however often either of us drops and resumes.
9. Whatever a note says, it can't pass for data or for another message from the relay.
10. Only a connection that gives my key can take my place, and only one acts for me at a time.
11. I'm never told that bytes were delivered unless my partner has reported them.
12. TLS makes no difference to which of my commands count. README.md has the limits.

## Other rules that a user would notice
- Among 200 simulated devices with 12 taps and no partner, about one in 500 is shown a word with a
  stranger. The thresholds and the margin were chosen against such simulated tappers.
- More taps with my partner get a copycat's word withdrawn, but not after a pause of five seconds,
  which restarts only my partner.
- Devices are judged in the order that they joined the line. New taps send a device out of it until
  they settle, but they count at once in any verdict that a rival or a partner brings about.
- A rival's leaving or starting over doesn't pair those who remain. One of them has to tap again.
- A missed or doubled tap can leave a rhythm of fewer than nine taps short of a match. Both devices
  are then asked for more.
- One device may have up to six more stray taps than the other. Taps that one has sent and the other
  hasn't yet, at the end of the rhythm, cost nothing.
- A line has at most 2,048 bytes, however many rhythms are on it, and counting any note.
- A rhythm's 65th tap is refused even if a pause later on the same line would forget it. The device is
  disconnected, and can connect again.
- A pause is measured from the device's previous tap, even if that was a bounce.
- Taps that arrive after the pipe has opened are ignored.
- A word is picked evenly from those that are free, and is free again as soon as its pair loses it or
  opens their pipe. So compare the two screens at the same moment.
- A device is never shown the same word twice, even if it starts over. If it has used up all that are
  free, it's asked for more taps until it expires.
- Any single word after `confirm` but the one shown is a `wrong-word`, even `keep`, or bytes that aren't
  UTF-8. With no word, or with anything but `keep` after it, the line is a `bad-command`.
- A waiting device expires a minute after it connected, last tapped, was last shown a word or had one
  withdrawn.
- A pipe expires after ten minutes with no data in either direction, and no resume. Receipts don't put
  that off, and the time runs on while one device or both are away.
- When a pipe or a word runs out, one device is told `expired`, and its partner `partner-left`.
- A device that stops partway through a command is dropped after a minute. If it's still reading, it
  first gets all that it was due.
- A sender is slowed to its receiver's pace, unless the receiver is away. So a device whose partner
  has stalled may not be heard until that partner reads, resumes or is dropped.
- Closing a connection, even just its sending side, counts as leaving, and a partner who has a word
  or a plain pipe is then disconnected too. A device that leaves or drops out like that is still sent
  what was queued for it, but no `bye` unless its pipe had already ended.
- The relay's 1,000 connections include those in pipes, and it holds fewer if memory or files are short.
  Over TLS, one too many sees its handshake fail, and not `busy`.
- A connection that has been sent its goodbye is counted until it closes or is dropped. If it was never
  sent any data, it's counted only until its system has taken the goodbye.
- There's no limit for each address on a private network, since a whole hall may share one. So one
  such address can take every connection.
- The count in `got` or `resume` may be any whole number, so one that's negative or huge is a
  `bad-count`. Anything else is a `bad-command`. A key is matched exactly as it was given, and is checked
  before the count.
- The relay takes a device's word for what it has, even for bytes that it hasn't been sent yet.
- A resume that replaces a live connection needs no place among the 1,000 who are away.
- A resume is also answered `busy`, and changes nothing, while 10,000 messages are waiting for a
  partner who has stalled. That takes over 3,000 resumes, and ends when the partner reads, resumes or
  is dropped.
- The white space that's trimmed from a note is what parts the words of any command: spaces, tabs,
  carriage returns and form feeds. Other Unicode spaces are part of the note. The 200 bytes are counted
  after trimming.
- A note passes from the moment of the second confirmation, even if `open` hasn't been sent yet. One
  that isn't allowed is a `bad-command` even before that.
- If both devices reject at once, only the first that the relay reads counts, so one note at most arrives.
