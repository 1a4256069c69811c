# huddle

huddle compresses a meeting that was recorded with one microphone per seat, to a rate that you choose. From that one file, it can give you each seat's track again, and tell you who spoke and for how long.

Every voice lands on every microphone, and huddle makes use of that. In each *frame* of 20 ms, the microphone of whoever is speaking *leads*, and is coded directly, with finer steps for small changes. Every other track is stored as a *copy*, which is just a delay and a gain. If a copy leaves too much unexplained, as when a second person speaks, its track earns bits of its own.

## Getting started

Run these from the project's top folder. They build huddle, make up a ten-second meeting of six seats, compress it and export it again. They need Stet and Python 3, and tmp/seats mustn't exist yet.

    stet build -o tmp/huddle
    python3 demo/make_meeting.py tmp/seats
    tmp/huddle encode tmp/seats/*.wav --rate 96 --out tmp/meeting.huddle
    tmp/huddle decode tmp/meeting.huddle --out tmp/tracks
    head -3 tmp/tracks/timeline.csv

The last of them prints the start of the timeline, which says who led when, in seconds:

    start,end,track,name
    0.000,3.500,1,anna
    3.500,6.000,5,eli

There are four commands:

- **encode** makes a track of each channel of each WAV file. The files have to start together and share a sample rate, but their lengths may differ. `--rate` is in kbit/s, for the whole file, and six times the sample rate in kHz is a good start. A rate that's too low is refused, and the message gives the lowest that works.
- **decode** writes `1-anna.wav`, `2-bo.wav` and so on into a folder, with `timeline.csv`.
- **talk** prints each seat's talk time.
- **inspect** prints how each track is stored in each frame: its bits per sample, or its source, delay in samples and gain.

huddle exits with 1 if the work fails, and with 2 for a wrong command line.

## Finding out who spoke

    tmp/huddle encode tmp/seats/*.wav --rate 96 --speech --trim 2=-12 --out tmp/meeting.huddle
    tmp/huddle talk tmp/meeting.huddle

**talk** needs only the compressed file. It prints a row for each track, and a last one for the pauses, of which a file made without `--speech` has none:

    track,name,seconds,percent,turns,longest
    1,anna,3.000,32,1,3.000
    2,bo,0.000,0,0,0.000
    3,cy,3.840,40,1,4.000
    4,dee,0.000,0,0,0.000
    5,eli,2.660,28,1,2.500
    6,fay,0.000,0,0,0.000
    0,,0.500,,,

`percent` is a track's share of all the tracks' seconds, so it leaves out the pauses. A turn goes on across gaps of under 3 seconds in which nobody else takes one, and a row of the timeline that's under 0.3 seconds neither makes nor ends one. NOTES.md has the exact rules.

Normally the loudest microphone leads, even if all it hears is a fan, and someone always leads. With **`--speech`**, a microphone can only take the lead while it's *live*, with over eight times the *treble* of its own background. Treble is the energy that's left when the lowest pitches are turned down (50 Hz by 36 dB, 200 Hz by 12, and 500 Hz not at all), so a steady rumble isn't live. If none is live for half a second, or at the meeting's start or end, that's a pause. The timeline gives it a row with track 0 and no name, such as `3.000,3.500,0,`.

A microphone that's turned up can still take its neighbours' speech. **`--trim 2=-12,5=3`** counts track 2 as 12 dB quieter, and track 5 as 3 dB louder, when the leader is chosen. It needs `--speech`, and takes whole decibels from -40 to 40. It doesn't turn any samples up or down, but another leader can change how the tracks sound (see "Limits").

## Keeping the speaker clear

    tmp/huddle encode tmp/seats/*.wav --rate 96 --leader-bits 5 --out tmp/meeting.huddle

In a lively room, the other seats' echo takes the bits, and may leave the leader only two or three a sample. With **`--leader-bits N`**, from 2 to 16, the leader starts with N in every frame, even in silence and in pauses. Only what's left is spare, and the leader may earn more of that. It works with or without `--speech` and `--trim`, and never changes the timeline or talk time.

The price is that the other tracks get less, and **a second speaker may stay a copy**, which loses their own voice from their track while the first leads. On the demo with echo added, at 96 kbit/s, five bits make a lone speaker about 18 dB clearer. But over the second in which two speak at once, their tracks fall from 31 and 28 dB to 14 and 3. A higher rate leaves them more.

The rate has to be over N times the sample rate in kHz: five bits for the demo's six seats at 16 kHz need 89 kbit/s.

## Quality and speed

On the demo, 96 kbit/s is a sixteenth of the WAV files' size. Each speaker's own track has a signal-to-noise ratio of 33 to 45 dB while they speak, and the listeners' tracks 17 to 20 dB. A copy has no room echo or noise of its own, so expect less for listeners in a lively room. It has only been tried on made-up speech.

On four cores, an hour of six tracks at 48 kHz takes under 20 seconds to encode and under 10 to decode, in about 30 MB of memory. Even on unrelated noise, encoding and decoding each beat playback for 255 tracks up to 48 kHz and 32 tracks above that, with `--speech` or `--leader-bits` too. Larger tables, and meetings of under four seconds, are accepted but may be slower.

## Limits

### Sound
- A trim that lets a quiet microphone lead can make its copies quieter, since a copy is never louder than its source. With anna's microphone 20 dB low and `--rate 96 --speech --leader-bits 5 --trim 1=20`, bo's track came back 3.9 dB quieter while she spoke.
- With `--speech --leader-bits`, a pause can lose its sound. The bits go to the last leader, or to track 1, even if that track is silent.
- From 32 kHz up, the search for a delay is quicker and may miss the best one. A sharp click can get the wrong delay and gain, even on a track that's an exact copy.

### Talk time
huddle goes by energy alone, and doesn't recognize voices.
- Two people at once count as one.
- Speech in heavy noise counts as a pause. With hiss on all the demo's seats at 14 dB under eli's voice, eli keeps 2.66 seconds, but at 11 dB only 1.18.
- A seat whose recorder stops gives its talk time to a neighbour.
- Any sudden noise counts as speech.
- So may a steady one, in the stretch of 10 to 20 seconds where it starts or stops. That includes a microphone's own hiss, where it's muted or unmuted.
- A rumble may still count if it throbs around one pitch, and is so high or so loud that its treble is well above the microphone's hiss.
- The lead among live microphones goes by all of their energy. So a rumble that's as loud as a voice can take some of that speaker's time, or hide them.
- A faint voice with almost nothing above 200 Hz may count as a pause.

### Whole recordings
encode takes only whole recordings. If an input is cut short, or isn't one whole recording in any other way, it exits with 1, names the file and leaves any earlier output as it was. A file can't always show whether it's whole, so each of these rules has a limit.

- **A recorder that died** leaves more samples than its header says, so only ID3 or APE tags, whole chunks and zeros may follow the stated samples. A chunk needs a familiar name, such as `LIST` or `bext` (src/extras.stet lists them). Failing that, it has to lie within the size that the header gives for the file, and not end amid zeros before that size does. *Limit:* a whole recording with any other chunk is refused. Unstated samples are dropped if they're all zeros, or happen to spell just such a tag or chunk, with a size that covers the rest of the sound.
- **Recordings that were joined** in one file are refused, with or without a tag between them. After samples of a stated size, so are bare samples that follow a tag, and a tag that's cut short. *Limit:* nothing inside a tag's or a chunk's own stated size is looked at.
- **A recording of unstated size,** as from a recorder that writes to a pipe, ends at the first whole ID3 tag, APEv2 tag with a header, or `LIST` or `id3 ` chunk that has only tags, chunks and zeros after it. Zeros before that are sound. *Limit:* any other tag or chunk is played as sound. So is one that's cut short or has bare samples after it, and an ID3v1 tag that neither ends the file nor follows another tag. Last samples that happen to spell such a tag are dropped.
- **An input that's written to during encoding** is refused, if its size or modification time changes before the last samples are read. Moving another file into its place is harmless. *Limit:* a mere `touch` is refused too. A write that leaves both the same goes unseen, as when its program puts the time back, or it comes within a tick of the disk's clock (2 seconds on FAT) of the write before.

Some other whole files are refused too:
- An APE tag that has items but no header, and an ID3v1 tag that doesn't end the file, count as tags only if another tag came before them.
- A 24-bit mono file of unstated size is refused if it has an odd number of samples, and ends with their byte of padding.

Refusing a file that has gigabytes of zeros in place of its chunks takes minutes.

## What's proved

NOTES.md has the rules that must always hold, and `stet prove` proves the parts of them that are given here. Unless it says otherwise, a proof is about runs that finish. All of them rely on the input and output, which are only tested.

**Length and alignment**
- encode writes every frame once and in order, and decode reads them so, in *blocks* of half a second. The frames cover each track's samples once.
- decode gives every track a WAV file, with exactly as many samples as the .huddle file's header says.
- A frame is played at the same place in every track. A copy's sample is its gain times its source's decoded sample from exactly its delay before, rounded.

**Copies**
- In every frame that the encoder makes or the decoder accepts, the leader is coded directly, and so is the source of every copy.
- Every block that the encoder makes reads back as the same frames. That each coded sample fits its bits is checked as the program runs.
- A copy is never louder than its source, so it can't clip. Nor does it make an error in its source larger.

**The rate**
- The bytes that encode makes fit the rate, with the header, checksums and pause marks. The proof counts them in one function, `hand_over`, and wouldn't see any that were written another way.
- A rate is refused exactly when it can't pay for the header, the checksums and the cheapest full frame, in whole bytes, for every frame. That frame has a leader at one bit a sample, or N with `--leader-bits N`, its copies, and with `--speech` its pause mark.

**Spare bits**
- With `--leader-bits N`, every frame that encode writes reads back with at least N bits a sample for its leader.
- A frame's leader starts with one or two bits a sample, or exactly N with `--leader-bits N`. The rest of the frame's bits are given out in steps. Each step goes to the track with the most unexplained sound, among those for which the remaining bits could halve it, and gives the fewest bits that do. Bits are left over only if there's no such track.
- A copy's unexplained sound is exactly its squared error when it's made from its source's *original* samples. A direct track's comes from a trial coding.

**The leader**
- Without `--speech`, the leader that's picked has at least a third of the energy of the loudest microphone.
- With `--speech`, a seat is live wherever it starts to lead, which includes the meeting's start and the end of a pause. Nobody is live in a pause.
- A block stores the leaders and pause marks that it's given, whatever `--leader-bits` is. A mark changes nothing else in its frame, so a pause is coded like any other frame. It can also lose sound like any other, on tracks that get no bits.

**The timeline and talk time**
- The timeline has a row for each pause, and for each run of other frames with one leader. The rows follow each other from 0 with no gap.
- A track's talk time is the total of its rows. With the pauses, those times add up to exactly the meeting's length, rounded up to a millisecond.

**Damage and failures**
- No bytes can crash the parsing of a .huddle file's header or of its frames.
- decode moves no file into place until it has finished writing all of them, and replaces none.
- encode starts to save only after its check of any existing file has passed.

One thing is assumed: that the trial coding doesn't crash. `stet prove` lists it as `ladder_figure`.

## What's only tested

Everything else is only tested, including **that the lead goes to the right seat at the right time**.

- **Input and output.** Tests cover passing on the options that you typed, finding a WAV file's samples and its length, all of "Whole recordings", and the bytes that are finally saved or printed.
- **Alignment and copies.** Tests check that the encoder takes each frame from the right place in a recording, and that a copy gets the right source, delay and gain.
- **The rate and spare bits.** Tests check the lowest rate that a refusal names, that each frame is offered its whole share of the rate, when the leader gets its second bit, and that the figures for unexplained sound reflect what's played.
- **The leader.** Tests cover each microphone's energy, treble and background, trims, which microphone takes over and when, which quiet times are pauses, and giving each block its own leaders. They also check that a rumble isn't talk, and that the leaders are the same with `--leader-bits` as without.
- **Talk time.** Tests check the percents and the turns.
- **Damage.** Tests cover the sizes and checksums around the blocks, refusing damaged .huddle files, playing forged frames and reading damaged WAV files.
- **Failures.** Tests check what's left after a kill, a power cut or a failing disk, and that decode removes only unfinished files. They also show that encode's check of an existing file protects a recording, and is made again at the end.
- **Quality, speed and old files.** Tests measure sound quality and speed, and check that one small meeting encodes to the bytes that earlier builds gave it.

## Working on it

The format is described at the top of src/container.stet and src/frame.stet. `stet test --scripts` runs all of these tests but the last:

- Each module in src/ may have a .tests file beside it, and src/helpers/ has what those share. src/plain_allocation.tests is a model of the spare bits that measures errors for itself.
- The tests in src/commands/ run each command on a simulated machine.
- The scripts in test/ run the built program. One of them, talk_model.py, compares its leaders, timeline and talk time with a model's.
- slow/largest.py times an hour's meeting, and the largest tables that have to beat playback. Run it by hand, as its first lines say.
