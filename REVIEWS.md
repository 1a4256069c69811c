# Reviews

Bugs 1, 3, 4 and 6 have been fixed, and so has the second review's first limit, the rumble. The owner has left the other findings as they are.

## 2027-01-08, of e2820d5

Five bugs, none of which is a panic or breaks the rate. Below, `seats` is from `python3 demo/make_meeting.py seats`, and `tag` prints a 26-byte ID3v2 tag:

    tag() { printf 'ID3\3\0\0\0\0\0\20TIT2\0\0\0\6\0\0\0hello'; }

### Bugs, worst first

**1. A recording that follows a tag is lost without warning.** This happens if someone joins the tagged parts of a meeting with `cat`.

    { cat seats/anna.wav; tag; cat seats/cy.wav; } > joined.wav
    huddle encode joined.wav --rate 96 --out joined.huddle

- Right: exit with 1, as it does without the tag. NOTES.md refuses a file with more samples than its header says, and lets only whole chunks, tags and zeros follow them.
- Seen: it exits with 0, and decode gives 10 of the 20 seconds. An APEv2 tag with a header does the same.

**2. `--trim` changes how loud tracks are exported.** Divide anna's samples by 10, as if her microphone were 20 dB low. Encode the six seats with `--rate 96 --speech --leader-bits 5`, with and without `--trim 1=20`, and compare the exported tracks' energies over the first 3 seconds.

- Right: the same loudness. README.md and NOTES.md both say that a trim doesn't change how loud a track is exported.
- Seen: without the trim, every track is within 0.1 dB of its original. With it, bo is 3.9 dB quieter, dee 3.0, eli 2.4, cy 1.8 and fay 1.0. `--rate 48` without `--leader-bits` is nearly the same. It doesn't happen at `--rate 96` without `--leader-bits`, or at `--rate 128` with it.

**3. An input that's overwritten during encode is saved as parts of two recordings.** Repeat anna's samples 360 times as a.wav, and cy's as c.wav, so that they're the same length. Halfway through `huddle encode a.wav --rate 256 --out a.huddle`, run `cp c.wav a.wav`.

- Right: one recording whole, or exit with 1, as it does for an input that's cut short meanwhile ("it has changed since it was read").
- Seen: it exits with 0, and the track begins as anna and ends as cy. `dd if=c.wav of=a.wav conv=notrunc bs=1M` does the same, and depends less on timing. Replacing the file by `mv` is safe.

**4. A tag after samples of unstated size is played as sound.** Set the two sizes in seats/anna.wav, at bytes 4 and 40, to `ff ff ff ff`, as a recorder that writes to a pipe does. Append `tag`, encode at `--rate 96` and decode.

- Right: 160,000 samples, as without the tag, or a refusal. SPEC.md promises the original length, and NOTES.md lets a tag follow the samples.
- Seen: it exits with 0, and the track has 160,013 samples. The last 13 are a click that reaches 28,524. A LIST chunk there is played too.

**5. Some whole WAV files are refused as damaged.** Append any of these to a good file: an APEv1 tag, an APEv2 tag that has only a footer, or an ID3v1 tag and then 100 zeros.

- Right: encode it, since NOTES.md lets ID3 or APE tags and zeros follow the samples.
- Seen: it exits with 1, saying "its header doesn't match its samples". So does a 24-bit mono file of unstated size that has an odd number of samples and its byte of padding.

### For the owner to decide

These follow the written rules, or are named as limits, but could hurt.

- **With `--speech --leader-bits`, a pause can lose its sound**, though README.md says that it's kept. The bits go to the last leader, or to track 1, even if it's silent. I added uniform noise of ±4,000 to anna's first 3 seconds, and made that track 2 among five silent ones. All of it counts as a pause. At 96 kbit/s with five bits, 96 of her 150 frames come back as pure silence, and her signal-to-noise ratio is 1.5 dB. With either option alone, none do, and it's 24 or 31 dB.
- **Speech in a noisy room counts as a pause**, which README.md's limits don't mention. With noise of ±2,500 on all of the demo's seats, anna's 3 seconds become 0.86, and her share falls from 32% to 15%. At ±1,500 it's 31%.
- **Without `--speech`, `--leader-bits` can make the speaker less clear.** With a fan (noise of ±1,500) on dee's track, five bits at 96 kbit/s take anna from 32 dB down to 18 while she speaks. With `--speech` too, she has 54.
- **A second speaker is all but lost at README.md's example rate.** On the plain demo, five bits at 96 kbit/s take eli from 28 dB to 3 while cy speaks too.
- **A muted microphone wins talk time.** In 10 seconds of faint hiss in which nobody speaks, a seat that's muted for the first second gets 9 seconds and 100%.
- **The largest promised tables need about four cores to beat playback.** Four seconds of noise on 255 tracks at 48 kHz encode in 2.9 seconds on four, and 5.3 on two. Half a second takes 1.3 seconds even on four. Rule 7 in NOTES.md has no such conditions.

### What else was tried, and held

- 2,373 made-up meetings of 1 to 9 tracks at 1 to 384 kHz, with empty and uneven tracks, clicks and full-scale sound, at every `--leader-bits`, with and without `--speech` and `--trim`. I checked lengths, the rate, the lowest rate named, leaders' widths, copies' sources and talk's total, and that `--leader-bits` changes neither the timeline nor talk time.
- Each of those files with a bit flipped, cut short and doubled. All were refused, and exported nothing. 4,746 forgeries with good checksums caused no panic.
- An RF64 track of over 4 GB, in and out; 24-bit, 32-bit and float samples; a WAV file inside another's chunk; odd and repeated names; and the edges of `--leader-bits` and `--trim`.
- Outputs that are links, pipes or folders; a full standard output; several encodes or decodes to one place at once; and Ctrl-C, a kill and a second run.
- The largest promised tables at up to 250,000 kbit/s and 16 leader bits. On four cores, the slowest encoded at 1.1 times playback.

Nothing was tried on real speech, or listened to.

## 2027-01-08, of 1e57600

The code is the same as above, so those five bugs stand. This review looked at the exported sound, copies with a known answer, what a dead recorder leaves, and odd paths and disks. It found three more, which all need uncommon input.

### Bugs, worst first

**6. A dead recorder's file can lose most of its meeting without warning.** This is 10 seconds of floats, from a recorder that reserved 1 GB and last updated its header at 2 seconds:

    from array import array
    from struct import pack
    anna = array("h", open("seats/anna.wav", "rb").read()[44:])
    with open("died.wav", "wb") as f:
        f.write(pack("<4sI8sIHHIIHH4sI", b"RIFF", 128036, b"WAVEfmt ", 16, 3, 1, 16000, 64000, 4, 32, b"data", 128000))
        f.write(array("f", [0.9 * x / 32768 for x in anna]))
        f.truncate(1 << 30)

Encode it at `--rate 96`, and decode.

- Right: exit with 1, as it does with 1 MB reserved. NOTES.md refuses a file that "has more samples than its header says, as when its recorder died".
- Seen: it exits with 0, and the track has 2 of the 10 seconds. Of 199 stated sizes that were too small, 10 were accepted. Unlike bug 1, there's no tag in the file. I didn't get it with 16-bit samples.

**7. An exact copy of a sharp click gets the wrong delay and gain, at 44.1 and 48 kHz.** At 48 kHz, make track 1 from `12000, -8000, 6000, -5000, 4000` and 955 zeros, 50 times over. Make track 2 a quarter of that, 160 samples later. Encode at `--rate 288`, and inspect.

- Right: delay 160 and gain 0.250, which leave nothing unexplained, and which it finds for the same click at 24 and 32 kHz. README.md lets the quicker search miss only on a track that isn't a clean copy.
- Seen: it misses in all 50 frames, with delay 159 and gain -0.172, so the click comes back early and upside down. The track's signal-to-noise ratio is 2.7 dB, where its source has 17.9. Random clicks of 0.15 ms were missed in 7 to 11 frames of 100, at 48, 96 and 192 kHz. With hiss of ±8 in the source, the click above was found, and speech always was.

**8. Refusing a file that's nearly all zeros takes minutes.** A copy that reserved its space, and stopped before the samples' header, leaves such a file.

    head -c 36 seats/anna.wav > blank.wav; truncate -s 2G blank.wav
    huddle encode blank.wav --rate 96 --out blank.huddle

- Right: refuse it in seconds. The same zeros after a whole recording are checked in 2.5.
- Seen: "it's cut short" after 114 seconds. Ctrl-C meanwhile takes 5 seconds, and prints "the grace period after a signal ran out".

### For the owner to decide

These follow the written rules, or are named as limits, but could hurt.

- **With `--speech`, a steady rumble wins the talk time.** README.md says only that a steady noise may count where it starts or stops, but a low one's energy swings over eightfold from frame to frame. I added 20 seconds of the demo's own hiss to every seat, and a faint rumble to all 30 of dee's. Its samples are z/2, with `y = 0.98*y + gauss(0, 1); z = 0.98*z + y`, which is an RMS of 76 to 101 in every second. Dee never speaks, but gets 19.4 seconds and 67%, and the pauses fall from 20.5 seconds to 1.1. Air conditioning or traffic may well do this, so it could matter more than the bugs.
- **When a seat's recorder stops, a neighbour gets their talk time.** With cy's track cut at 7 seconds, bo gets 3 seconds and 32%, and cy falls from 40% to 9%. `talk` doesn't show that a track ended early.
- **One speaker between two microphones becomes a conversation.** 30 unbroken seconds, equally loud on both but with different echoes, came out as 20 turns, of which the longest was 2.7 seconds.
- **Float recordings lose their headroom without warning.** Anna's track at ten times its level, which floats hold, came back with 6,959 of her 48,000 spoken samples clipped, and a signal-to-noise ratio of 9 dB at 300 kbit/s. At a thousandth of its level it had 18 dB.
- **One lost byte costs the whole meeting.** A 20-minute .huddle file without its last byte exports nothing, though `inspect` reads all but its last half second.
- **Microphones' constant offsets take the speaker's bits.** With 300 added to every sample of the demo, at 96 kbit/s, anna falls from 45 dB to 34 while she speaks.

### What else was tried, and held

- The exported sound, frame by frame: the demo at four sample rates, from about the lowest rate up to where it's lossless, and 14 kinds of tone, click, noise, and clipped or gated speech at 1 to 16 bits. No frame's error was as much as 1 dB above its sound.
- Known delays, from 0 to the longest, for nine kinds of sound at ten sample rates. Only bug 7's clicks and bursts were missed by enough to matter.
- Rule 11, against builds of 167045f and 9d78e7f at four rates. Both also decode a `--leader-bits` file to the same bytes as today. One, two and four cores encode to the same bytes.
- The largest blocks that the format allows: 255 tracks of noise at 384 kHz and 4,000,000 kbit/s, which took 1 GB to encode. An hour of six tracks took about the time and memory that README.md says.
- Paths through links, `..` and `/./`; names that are very long or not UTF-8; `nohup`; limits on file size and open files; and decode with a full disk or failing syncs, locks and renames. One quirk: `decode --out new/.` is refused as invalid if `new` doesn't exist.

Again, nothing was tried on real speech, or listened to.
