# huddle

Compresses a meeting that was recorded with one microphone per seat, to a rate that you choose.

In each 20 ms frame, the microphone of whoever is speaking *leads*, and is coded directly as companded differences. Every other track is stored as a delay and a gain, unless that leaves so much unexplained, as when a second person speaks, that it earns bits of its own.

## Running it

    stet build -o tmp/huddle
    python3 demo/make_meeting.py tmp/seats     # or bring your own WAV files
    tmp/huddle encode tmp/seats/*.wav --rate 96 --out tmp/meeting.huddle
    tmp/huddle decode tmp/meeting.huddle --out tmp/tracks
    tmp/huddle inspect tmp/meeting.huddle | head

- **encode** makes a track of each channel of each WAV file. The files have to start together and share a sample rate, but their lengths may differ. `--rate` is in kbit/s, for the whole file. Six times the sample rate in kHz is a good start.
- **decode** writes `1-anna.wav`, `2-bo.wav` and so on, and `timeline.csv`, which says who led when, in seconds:

      start,end,track,name
      0.000,3.500,1,anna
      3.500,6.000,5,eli

- **inspect** prints how each track is stored in each frame: its bits per sample, or its source, delay in samples and gain.

It exits with 1 if the work fails, and with 2 for a wrong command line.

On the demo, 96 kbit/s is a sixteenth of the WAV files' size. Each speaker's own track has a signal-to-noise ratio of 33 to 45 dB while they speak, and the listeners' tracks 17 to 20 dB. A copy has no room echo or noise of its own, so expect less for listeners in a lively room. It has only been tried on made-up speech.

On four cores, an hour of six tracks at 48 kHz takes under 20 seconds to encode and under 10 to decode, in about 30 MB of memory. Even 255 tracks of unrelated noise beat playback at 48 kHz. Encoding such noise can fall behind from about 255 tracks at 96 kHz, or 64 at 384 kHz.

The format is described at the top of src/container.stet and src/frame.stet.

## What's proved

The rules are those in NOTES.md. Unless it says otherwise, a proof is about runs that finish.

**Length and alignment**
- The blocks that encode writes, and those that decode reads, cover each frame once and in order. The frames cover each track's samples once.
- decode finishes a WAV file for every track, and only after giving it exactly as many samples as the .huddle file's header says. The bytes of both files' headers, and of the samples, are only tested.
- A frame is played at the same place in every track. A copy's sample is its gain times its source's decoded sample from exactly `delay` before, rounded, even if that was in an earlier block. That the encoder finds each input's whole length, takes each frame from the right place in it, and finds the right delay, is only tested. From 32 kHz up, delays are first compared on about 160 of a frame's samples, so a track that isn't a clean copy may not get the very best.

**Copies**
- In every frame that the encoder makes or the decoder accepts, the leader is coded directly, and so is the source of every copy.
- Every block that the encoder makes reads back as the same frames. Each source and delay fits its field. That a code fits its width is checked at run time, since it comes from floats. Wrapping the blocks in sizes and checksums, and unwrapping them, is only tested.
- A gain never makes a sample louder, so a copy can't clip. Nor does it make an error in its source larger.

**The rate**
- All the bytes that encode hands over to be saved fit the rate, header and checksums included. They're counted in `hand_over`, and the proof wouldn't see code that went round that. Saving them, and passing on the rate that you typed, are only tested.
- A rate is refused exactly when it can't pay for the header, the checksums and, in every frame, a full frame of a one-bit leader and its copies. The lowest rate that the refusal names is only tested.

**Spare bits**
- A frame starts with one or two bits a sample for its leader, and gets the rest in steps. Each step goes to the track with the most unexplained sound, among those whose sound the spare bits could halve, and gives it the fewest bits that do. Bits are left over only if there's no such track. When the leader gets its second bit, and which source a copy takes, are only tested.
- For a copy, that sound is exactly its squared error when it's made from its source's *original* samples. How near the played copy's error is to that is only tested. For a direct track it's the figure from a trial coding in floats, and it's only tested that the played track is at least that good.

**The leader**
- The leader that's picked has at least a third of the energy of the loudest microphone. Measuring the energy, and carrying that pick to the timeline, are only tested.

**Damage and failures**
- No bytes can crash the parsing of a .huddle file's header or of its frames. Unwrapping them, playing forged frames and reading damaged WAV files are only tested.
- decode moves no file into place until it has finished writing all of them, and replaces none. That it removes only unfinished files is only tested.
- encode begins a save only where its check of the existing file allows it. What that check allows, and its second look at the end, are only tested.

`stet prove` lists `ladder_figure` as assumed: the trial coding isn't proved never to panic.

## What's only tested

Besides what's named above: sound quality, the timeline, speed, the refusal of damaged files, and what's left after a kill, a power cut or a failing disk. src/plain_allocation.tests is a model of the spare bits that measures errors for itself. test/round_trip.py runs the built program on the demo, and slow/largest.py times an hour's meeting and 255 tracks.
