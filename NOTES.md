# Notes

## Open questions
None.

## Rules that must always hold
1. Every track comes back exactly as long as it went in, and in step with the others.
2. A frame's leader is always coded directly, and a copied track always refers to one that's coded directly in the same frame.
3. The whole file is never larger than the rate that I chose allows, over the length of the longest track.
4. Spare bits go first to the track with the most unexplained sound.
5. The lead follows whoever is speaking, within the limits that README.md gives. With `--speech`, every timeline row that names a seat begins at a frame where that seat's microphone is live.
6. A damaged file is refused, and a run that fails never costs me a recording or passes off half a file as whole.
7. On four cores, and for meetings of four seconds or more, encoding and decoding each beat playback. That holds for 255 tracks up to 48 kHz, and for 32 tracks above that, with `--speech` or `--leader-bits` too.
8. The seconds that `talk` prints agree with the timeline, and add up to exactly the meeting's printed length.
9. A pause is coded like any other frame, so the mark itself drops no sound.
10. Old files still give the same tracks, timeline and talk time.
11. With `--leader-bits N`, every frame's leader is stored with at least N bits a sample, even in silence, in a pause or after its track has ended. The option never changes who leads, so the timeline and talk time are the same as without it.
12. When encoding succeeds, each track is one whole recording, with nothing dropped, added or mixed in, within the limits that README.md gives.

## Other rules

### Recordings and files
- Input samples are 16, 24 or 32-bit integers or 32-bit floats, in WAV or RF64 files (not pipes). They're rounded to 16 bits, and tracks are exported at 16 bits. Floats beyond full scale clip, and one that isn't a number is silence.
- A file holds 1 to 255 tracks, at 1 to 384 kHz. A meeting with no samples fits no rate.
- Zeros after a WAV file's stated samples count as padding and not as silence, unless the stated size is 0.
- A track is named after its file, with the channel's number if the file has several. A name keeps 100 bytes, and spaces and ASCII punctuation other than `-` and `.` become `_`.
- encode replaces only an empty file or another .huddle file. It looks before it starts and when it has encoded everything, so only a file that arrives during the save's last write and sync goes unseen. decode replaces nothing, but accepts a file that already has the right bytes.
- If encode is killed, it may leave a hidden file beside its output, whose name ends in `.saving~`.
- From a damaged .huddle file, decode exports nothing and `talk` prints nothing on standard output, not even for its undamaged part.
- decode puts timeline.csv in place last. If it's killed, it may leave a `huddle-unfinished` folder or some of the tracks, and running it again finishes the job. The only files that it removes are those in that folder whose names end in `.unfinished`.

### Options
- A `--leader-bits` that isn't a whole number in its range exits with 2, names the option and writes nothing. If it's repeated, only the last is read, as with `--rate`.
- Repeated `--trim` lists are taken as one, and decibels may have a `+`. A malformed list, decibels out of range, a repeated or nonexistent track, or `--trim` without `--speech` exits with 2, names the option and writes nothing.

### Bits
- Without `--leader-bits`, the leader gets two bits per sample before any bits count as spare, or one if that's all the frame has or the second doesn't help. That comes before a second speaker's first bit. A direct track has at most 16.
- The noise from coding a source counts once, as the source's own unexplained sound and not its copies'. A microphone's constant offset counts as unexplained sound.
- A tie for spare bits goes to the earlier track. Bits that a frame can't use pass to the next frames in its half second. The file isn't padded, so it may be under the rate.
- A delay is under 16 ms and never negative. A gain is under 1, and is negative for a microphone of opposite polarity.
- A copy refers to whichever of its frame's first eight direct tracks explains it best at the delay that was found, which needn't be the leader.

### The lead
- A constant offset doesn't count as energy, even in the frame where its track ends.
- Without `--speech`, the loudest microphone takes the lead at once if it has over three times the leader's energy, and otherwise after being loudest for five frames in a row. A track that has ended, or is empty, may lead while every other is perfectly silent.

With `--speech`:
- A frame's *treble* is the energy of its samples around a moving average, rounded down. Each sample's average covers it and a millisecond each way, in whole samples, and it counts only if all of those are in the frame.
- Each track's own full frames are cut into stretches of 500. A shorter remainder, and any partial last frame, belongs to the stretch before, if there is one. With a stretch's n full frames sorted by rising energy, its *background* is the energy at place n/20, rounded down and counting from 0, or 0 if n is 0. Its treble's background is found in the same way, separately. Frames with no energy count too, so a muted microphone sets its own background.
- A track's *level*, live or not, is its energy minus its background, and at least 0. A track that has ended is never live.
- A frame with no live track is *quiet*. A *pause* is a whole run of quiet frames, and the half second that it needs in mid-meeting is 25 of them. `inspect` still shows their leader.
- The *challenger* is the live track with the highest level, the earlier on a tie. It leads at once in the first frame, after a pause, or with over three times the leader's level. Otherwise it leads on its fifth frame in a row as challenger with a level above the leader's, so a quiet frame ends that count. Quiet frames keep the leader, who is track 1 until any track is live.
- The pause marks take a bit in every frame and a byte in the header, so the lowest rate may be a little higher. A build from before `--speech` refuses such a file as damaged.
- A trim multiplies its track's level by 10^(dB/10), and doesn't change who is live. Trims that differ by a multiple of 10 dB compare exactly, so they can tie, and others to about 15 digits.

### Talk time
- `talk` works from the timeline's rows and their printed times, which are rounded up to a millisecond.
- `percent` is rounded to the nearest whole number, halves up, and is 0 if nobody spoke.
- For `turns`, pauses and rows under 0.3 seconds are dropped. Neighbouring rows that remain join if they have the same track and are under 3 seconds apart. `longest` is the longest turn from start to end, or 0.000.
