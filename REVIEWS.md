# Reviews

## 2027-01-08, of e2820d5

Five bugs, none of which is a panic or breaks the rate. Below, `seats` is from `python3 demo/make_meeting.py seats`, and `tag` prints a 26-byte ID3v2 tag:

    tag() { printf 'ID3\3\0\0\0\0\0\20TIT2\0\0\0\6\0\0\0hello'; }

### Bugs, worst first

**1. A recording that follows a tag is lost without warning.** This happens if someone joins the tagged parts of a meeting with `cat`.

    { cat seats/anna.wav; tag; cat seats/cy.wav; } > joined.wav
    huddle encode joined.wav --rate 96 --out joined.huddle

- Right: exit with 1, as it does without the tag. NOTES.md refuses a file with more samples than its header says, and lets only whole chunks, tags and zeros follow them.
- Seen: it exits with 0, and decode gives 10 of the 20 seconds. An APEv2 tag with a header does the same.

**2. `--trim` changes how loud tracks are exported.** Divide anna's samples by 10, as if her microphone were 20 dB low. Encode the six seats with `--rate 96 --speech --leader-bits 5`, with and without `--trim 1=20`, and compare the exported tracks' energies over the first 3 seconds.

- Right: the same loudness. README.md and NOTES.md both say that a trim doesn't change how loud a track is exported.
- Seen: without the trim, every track is within 0.1 dB of its original. With it, bo is 3.9 dB quieter, dee 3.0, eli 2.4, cy 1.8 and fay 1.0. `--rate 48` without `--leader-bits` is nearly the same. It doesn't happen at `--rate 96` without `--leader-bits`, or at `--rate 128` with it.

**3. An input that's overwritten during encode is saved as parts of two recordings.** Repeat anna's samples 360 times as a.wav, and cy's as c.wav, so that they're the same length. Halfway through `huddle encode a.wav --rate 256 --out a.huddle`, run `cp c.wav a.wav`.

- Right: one recording whole, or exit with 1, as it does for an input that's cut short meanwhile ("it has changed since it was read").
- Seen: it exits with 0, and the track begins as anna and ends as cy. `dd if=c.wav of=a.wav conv=notrunc bs=1M` does the same, and depends less on timing. Replacing the file by `mv` is safe.

**4. A tag after samples of unstated size is played as sound.** Set the two sizes in seats/anna.wav, at bytes 4 and 40, to `ff ff ff ff`, as a recorder that writes to a pipe does. Append `tag`, encode at `--rate 96` and decode.

- Right: 160,000 samples, as without the tag, or a refusal. SPEC.md promises the original length, and NOTES.md lets a tag follow the samples.
- Seen: it exits with 0, and the track has 160,013 samples. The last 13 are a click that reaches 28,524. A LIST chunk there is played too.

**5. Some whole WAV files are refused as damaged.** Append any of these to a good file: an APEv1 tag, an APEv2 tag that has only a footer, or an ID3v1 tag and then 100 zeros.

- Right: encode it, since NOTES.md lets ID3 or APE tags and zeros follow the samples.
- Seen: it exits with 1, saying "its header doesn't match its samples". So does a 24-bit mono file of unstated size that has an odd number of samples and its byte of padding.

### For the owner to decide

These follow the written rules, or are named as limits, but could hurt.

- **With `--speech --leader-bits`, a pause can lose its sound**, though README.md says that it's kept. The bits go to the last leader, or to track 1, even if it's silent. I added uniform noise of ±4,000 to anna's first 3 seconds, and made that track 2 among five silent ones. All of it counts as a pause. At 96 kbit/s with five bits, 96 of her 150 frames come back as pure silence, and her signal-to-noise ratio is 1.5 dB. With either option alone, none do, and it's 24 or 31 dB.
- **Speech in a noisy room counts as a pause**, which README.md's limits don't mention. With noise of ±2,500 on all of the demo's seats, anna's 3 seconds become 0.86, and her share falls from 32% to 15%. At ±1,500 it's 31%.
- **Without `--speech`, `--leader-bits` can make the speaker less clear.** With a fan (noise of ±1,500) on dee's track, five bits at 96 kbit/s take anna from 32 dB down to 18 while she speaks. With `--speech` too, she has 54.
- **A second speaker is all but lost at README.md's example rate.** On the plain demo, five bits at 96 kbit/s take eli from 28 dB to 3 while cy speaks too.
- **A muted microphone wins talk time.** In 10 seconds of faint hiss in which nobody speaks, a seat that's muted for the first second gets 9 seconds and 100%.
- **The largest promised tables need about four cores to beat playback.** Four seconds of noise on 255 tracks at 48 kHz encode in 2.9 seconds on four, and 5.3 on two. Half a second takes 1.3 seconds even on four. Rule 7 in NOTES.md has no such conditions.

### What else was tried, and held

- 2,373 made-up meetings of 1 to 9 tracks at 1 to 384 kHz, with empty and uneven tracks, clicks and full-scale sound, at every `--leader-bits`, with and without `--speech` and `--trim`. I checked lengths, the rate, the lowest rate named, leaders' widths, copies' sources and talk's total, and that `--leader-bits` changes neither the timeline nor talk time.
- Each of those files with a bit flipped, cut short and doubled. All were refused, and exported nothing. 4,746 forgeries with good checksums caused no panic.
- An RF64 track of over 4 GB, in and out; 24-bit, 32-bit and float samples; a WAV file inside another's chunk; odd and repeated names; and the edges of `--leader-bits` and `--trim`.
- Outputs that are links, pipes or folders; a full standard output; several encodes or decodes to one place at once; and Ctrl-C, a kill and a second run.
- The largest promised tables at up to 250,000 kbit/s and 16 leader bits. On four cores, the slowest encoded at 1.1 times playback.

Nothing was tried on real speech, or listened to.
