# huddle

Compresses a meeting that was recorded with one microphone per seat, to a rate that you choose.

In each 20 ms frame, the microphone of whoever is speaking *leads*, and is coded directly as companded differences. Every other track is stored as a delay and a gain, unless that leaves so much unexplained, as when a second person speaks, that it earns bits of its own. It can also tell you who spoke, and for how long.

## Running it

    stet build -o tmp/huddle
    python3 demo/make_meeting.py tmp/seats     # or bring your own WAV files
    tmp/huddle encode tmp/seats/*.wav --rate 96 --out tmp/meeting.huddle
    tmp/huddle decode tmp/meeting.huddle --out tmp/tracks
    tmp/huddle inspect tmp/meeting.huddle | head

- **encode** makes a track of each channel of each WAV file. The files have to start together and share a sample rate, but their lengths may differ. `--rate` is in kbit/s, for the whole file. Six times the sample rate in kHz is a good start.
- **decode** writes `1-anna.wav`, `2-bo.wav` and so on, and `timeline.csv`, which says who led when, in seconds:

      start,end,track,name
      0.000,3.500,1,anna
      3.500,6.000,5,eli

- **inspect** prints how each track is stored in each frame: its bits per sample, or its source, delay in samples and gain.
- **talk** prints each seat's talk time (see below).

It exits with 1 if the work fails, and with 2 for a wrong command line.

On the demo, 96 kbit/s is a sixteenth of the WAV files' size. Each speaker's own track has a signal-to-noise ratio of 33 to 45 dB while they speak, and the listeners' tracks 17 to 20 dB. A copy has no room echo or noise of its own, so expect less for listeners in a lively room. It has only been tried on made-up speech.

On four cores, an hour of six tracks at 48 kHz takes under 20 seconds to encode and under 10 to decode, in about 30 MB of memory. Even on unrelated noise, it beats playback for 255 tracks up to 48 kHz and 32 tracks above that, with `--speech` or `--leader-bits` too. Larger tables are accepted, but may be slower.

The format is described at the top of src/container.stet and src/frame.stet.

## Keeping the speaker clear

    tmp/huddle encode tmp/seats/*.wav --rate 96 --leader-bits 5 --out tmp/meeting.huddle

In a lively room, the other seats' echo takes the bits, and may leave the leader only two or three a sample. With **`--leader-bits N`**, from 2 to 16, the leader starts with N in every frame, even in silence and in pauses. Only what's left is spare, and the leader may earn more of that. It works with or without `--speech` and `--trim`, and never changes the timeline or talk time.

The price is that the other tracks get less, and **a second speaker may stay a copy**, which loses their own voice from their track while the first leads. On the demo with echo added, at 96 kbit/s, five bits make a lone speaker about 18 dB clearer. But over the second in which two speak at once, their tracks fall from 31 and 28 dB to 14 and 3. A higher rate leaves them more.

The rate has to be over N times the sample rate in kHz: five bits for the demo's six seats at 16 kHz need 89 kbit/s. A rate that's too low is refused, and the message gives the lowest that works.

## Talk time

    tmp/huddle encode tmp/seats/*.wav --rate 96 --speech --trim 2=-12 --out tmp/meeting.huddle
    tmp/huddle talk tmp/meeting.huddle

Normally the loudest microphone leads, even if all it hears is a fan, and someone always leads. With **`--speech`**, a microphone can only take the lead while it's *live*, with over eight times the energy of its own background. If none is live for half a second, or at the meeting's start or end, that's a pause. A pause's sound is kept, and the timeline gives it a row such as `3.000,3.500,0,`.

A microphone that's turned up can still take its neighbours' speech. **`--trim 2=-12,5=3`** counts track 2 as 12 dB quieter, and track 5 as 3 dB louder, when the leader is chosen. It needs `--speech`, takes whole decibels from -40 to 40, and doesn't change how loud a track is exported.

**talk** needs only the compressed file. It prints a row for each track, and a last one for the pauses, of which a file made without `--speech` has none:

    track,name,seconds,percent,turns,longest
    1,anna,3.000,32,1,3.000
    2,bo,0.000,0,0,0.000
    3,cy,3.840,40,1,4.000
    4,dee,0.000,0,0,0.000
    5,eli,2.660,28,1,2.500
    6,fay,0.000,0,0,0.000
    0,,0.500,,,

`percent` leaves out the pauses. A turn goes on across gaps of under 3 seconds in which nobody else takes one, and a row under 0.3 seconds neither makes nor ends one. NOTES.md has the exact rules.

It goes by energy alone, so it has limits:
- Two people at once count as one.
- Any sudden noise counts as speech.
- So may a steady one, in the stretch of 10 to 20 seconds where it starts or stops. That includes a microphone's own hiss, where it's muted or unmuted.

## What's proved

The rules are those in NOTES.md. Unless it says otherwise, a proof is about runs that finish.

**Length and alignment**
- The blocks that encode writes, and those that decode reads, cover each frame once and in order. The frames cover each track's samples once.
- decode finishes a WAV file for every track, and only after giving it exactly as many samples as the .huddle file's header says. The bytes of both files' headers, and of the samples, are only tested.
- A frame is played at the same place in every track. A copy's sample is its gain times its source's decoded sample from exactly `delay` before, rounded, even if that was in an earlier block. That the encoder finds each input's whole length, takes each frame from the right place in it, and finds the right delay, is only tested. From 32 kHz up, delays are first compared on about 160 of a frame's samples, so a track that isn't a clean copy may not get the very best.

**Copies**
- In every frame that the encoder makes or the decoder accepts, the leader is coded directly, and so is the source of every copy.
- Every block that the encoder makes reads back as the same frames. Each source and delay fits its field. That a code fits its width is checked at run time, since it comes from floats. Wrapping the blocks in sizes and checksums, and unwrapping them, is only tested.
- A gain never makes a sample louder, so a copy can't clip. Nor does it make an error in its source larger.

**The rate**
- All the bytes that encode hands over to be saved fit the rate, header, checksums and pause marks included. They're counted in `hand_over`, and the proof wouldn't see code that went round that. Saving them, and passing on the rate that you typed, are only tested.
- A rate is refused exactly when it can't pay for the header, the checksums and, in every frame, a full frame of a leader and its copies, and with `--speech` its mark. That leader has one bit a sample, or N with `--leader-bits N`. The lowest rate that the refusal names is only tested.

**Spare bits**
- With `--leader-bits N`, every block that encode writes reads back with at least N bits a sample for each frame's leader. Passing on the N that you typed is only tested.
- A frame starts with one or two bits a sample for its leader, or exactly N with `--leader-bits N`, and gets the rest in steps. Each step goes to the track with the most unexplained sound, among those whose sound the spare bits could halve, and gives it the fewest bits that do. Bits are left over only if there's no such track. When the leader gets its second bit, and which source a copy takes, are only tested.
- For a copy, that sound is exactly its squared error when it's made from its source's *original* samples. How near the played copy's error is to that is only tested. For a direct track it's the figure from a trial coding in floats, and it's only tested that the played track is at least that good.

**The leader**
- Without `--speech`, the leader that's picked has at least a third of the energy of the loudest microphone.
- With `--speech`, wherever a seat takes the lead or keeps it after a pause, and in a first frame that isn't a pause, that seat is live. Nobody is live in a pause. The challenger is the live track with the highest level, and the earlier on a tie. Backgrounds, levels, trims, when a challenger takes over and which quiet runs are pauses are only tested.
- A block's frames have the leaders and marks that it was given, whatever `--leader-bits` is, and marking a frame changes nothing else in it. Measuring the energy, giving each block its own frames' leaders, and choosing the same ones with `--leader-bits` as without, are only tested.

**The timeline and talk time**
- The timeline has a row for each run of frames with one seat, or with none in a pause. The rows follow each other from 0 with no gap.
- The time that talk finds for a track is the total of its rows. With the pauses, those add up to exactly the meeting's length, rounded up to a millisecond. Percents, turns and the printing of both CSVs are only tested.

**Damage and failures**
- No bytes can crash the parsing of a .huddle file's header or of its frames. Unwrapping them, playing forged frames and reading damaged WAV files are only tested.
- decode moves no file into place until it has finished writing all of them, and replaces none. That it removes only unfinished files is only tested.
- encode begins a save only where its check of the existing file allows it. What that check allows, and its second look at the end, are only tested.

`stet prove` lists `ladder_figure` as assumed: the trial coding isn't proved never to panic.

## What's only tested

Besides what's named above: sound quality, speed, that an encoding without `--leader-bits` has the bytes that it always had, the refusal of damaged files, and what's left after a kill, a power cut or a failing disk. src/plain_allocation.tests is a model of the spare bits that measures errors for itself. test/talk_model.py compares the built program's leaders, timeline and talk time with a model's. test/round_trip.py runs it on the demo, and slow/largest.py times an hour's meeting and the largest tables that have to beat playback.
