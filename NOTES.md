# Notes

## Open questions
- **Does the rate cover the whole file?** It's taken to: header and checksums included, over the length of the longest track. So a rate that can't pay for a leader in every frame is refused, and the message gives the lowest rate that can. A clip of a few milliseconds needs a very high rate, and a recording with no samples fits none.
- **How much unexplained sound is "too much"?** There's no fixed threshold. A copy earns bits when it has more unexplained sound than any other track that could use them, and the spare bits are enough to halve it. So at a high rate, a room's echo or noise earns bits too.
- **Is a copy's unexplained sound measured against its source's original samples, or its decoded ones?** The original ones, so it's what a delay and a gain can't account for, such as a second speaker. The noise from coding the source counts once, as the source's own unexplained sound, since bits there help every copy. A played copy also has its gain's share of that noise, so its real error can be many times its figure. Adding an estimate of that share to the figure moved the demo's overall signal-to-noise ratio by about 0.3 dB at most, at 48 to 192 kbit/s, in its own room or a dry one.
- **What if the neediest track can't afford its next step?** The bits go to the next neediest that can.
- **Is the leader's second bit a spare bit?** It's taken not to be, so it comes before a second speaker's first, however much of them is unexplained. Two people who talk at once at 16 kHz need about 56 kbit/s. At 40, the second is all but lost. The alternative is one bit each, and a rougher leader.
- **Is a microphone's constant offset unexplained sound?** It's taken to be, so it can earn bits though nobody hears it. An offset of 1% of full scale on every track costs the demo's first speaker 11 dB while she speaks. The alternative is to remove offsets before coding, and either lose them or add them to the format.
- **May a track that has ended, or is empty, lead?** It may, but only while every other track is perfectly silent, and the timeline then names it. The alternative is a timeline that says when nobody speaks.
- **How large a table has to beat playback?** Any that the format holds is accepted, though the largest are slower than playback (see README.md). The alternative is to refuse those.

## Rules that must always hold
1. Every track comes back exactly as long as it went in, and in step with the others.
2. A copied track always refers to one that's coded directly in the same frame.
3. The file is never larger than the rate that I chose allows.
4. Spare bits go first to the track with the most unexplained sound.
5. The lead follows whoever is speaking, and the leader is always coded directly.
6. A damaged file is refused, and a run that fails never costs me a recording or passes off half a file as whole.
7. Encoding and decoding are faster than playback.

## Other rules
- Input samples are 16, 24 or 32-bit integers or 32-bit floats, in WAV or RF64 files (not pipes). They're rounded to 16 bits, and tracks are exported at 16 bits. Floats beyond full scale clip, and one that isn't a number is silence.
- A file holds 1 to 255 tracks, at 1 to 384 kHz.
- A WAV file is refused if it's cut short, or has more samples than its header says, as when its recorder died. Only other whole chunks, ID3 or APE tags, and zeros may follow the samples. Those zeros count as padding and not as silence, unless the stated size is 0.
- The loudest microphone takes the lead at once if it has over three times the leader's energy, and otherwise after being loudest for five frames in a row. Every frame has a leader, so a pause usually stays with the last speaker. A constant offset doesn't count as energy, even in the frame where its track ends.
- The leader gets two bits per sample before any bits count as spare, or one if that's all the frame has or the second doesn't help. A direct track has at most 16.
- A tie for spare bits goes to the earlier track. Bits that a frame can't use pass to the next frames in its half second. The file isn't padded, so it may be under the rate.
- A delay is under 16 ms and never negative. A gain is under 1, and is negative for a microphone of opposite polarity.
- A copy refers to whichever of its frame's first eight direct tracks explains it best, which needn't be the leader.
- A track is named after its file, with the channel's number if the file has several. A name keeps 100 bytes, and spaces and ASCII punctuation other than `-` and `.` become `_`.
- encode replaces only an empty file or another .huddle file. It looks before it starts and when it has encoded everything, so only a file that arrives during the save's last write and sync goes unseen. decode replaces nothing, but accepts a file that already has the right bytes.
- If encode is killed, it may leave a hidden file beside its output, whose name ends in `.saving~`.
- A damaged .huddle file exports nothing, not even its undamaged part.
- decode puts timeline.csv in place last. If it's killed, it may leave a `huddle-unfinished` folder or some of the tracks, and running it again finishes the job. The only files that it removes are those in that folder whose names end in `.unfinished`.
