# huddle

Compresses a meeting that was recorded with one microphone per seat, to a rate that you choose.

In each 20 ms frame, the microphone of whoever is speaking *leads*, and is coded directly as companded differences. Every other track is stored as a delay and a gain, unless that leaves so much unexplained, as when a second person speaks, that it earns bits of its own.

## Running it

    stet build -o tmp/huddle
    python3 demo/make_meeting.py tmp/seats     # or bring your own WAV files
    tmp/huddle encode tmp/seats/*.wav --rate 96 --out tmp/meeting.huddle
    tmp/huddle decode tmp/meeting.huddle --out tmp/tracks
    tmp/huddle inspect tmp/meeting.huddle | head

- **encode** makes a track of each channel of each WAV file. The files have to start together and share a sample rate, but their lengths may differ. `--rate` is in kbit/s, for the whole file. Six times the sample rate in kHz is a good start.
- **decode** writes `1-anna.wav`, `2-bo.wav` and so on, and `timeline.csv`, which says who led when, in seconds:

      start,end,track,name
      0.000,3.500,1,anna
      3.500,6.000,5,eli

- **inspect** prints how each track is stored in each frame: its bits per sample, or its source, delay in samples and gain.

It exits with 1 if the work fails, and with 2 for a wrong command line.

On the demo, 96 kbit/s is a sixteenth of the WAV files' size. Each speaker's own track has a signal-to-noise ratio of 33 to 45 dB while they speak, and the listeners' tracks 17 to 20 dB. A copy has no room echo or noise of its own, so expect less for listeners in a lively room. It has only been tried on made-up speech.

On four cores, an hour of six tracks at 48 kHz takes 11 seconds to encode and 4 to decode, in under 30 MB of memory. Even 255 tracks of unrelated noise beat playback at 48 kHz, though not at 384 kHz.

The format is described at the top of src/container.stet and src/frame.stet.

## What's proved

- In every frame that the encoder makes or the decoder accepts, the leader is coded directly, and so is the source of every copy. That a frame's bits read back the same is only tested.
- No block of frames takes more than its share of bytes. Those shares and the header's and checksums' bytes, as counted, fit the rate. That the finished file does is tested, and that no step overdraws the spare bits is checked at run time.
- Of the tracks whose next step can be paid for, the one with the most unexplained sound is picked, and none is picked only if none can be paid for. Measuring that sound and pricing the steps are only tested, the latter against a plain model.
- The frames cover each track from its first sample to its last, and each decoded block gives a track exactly as many samples as it has there. Joining the blocks into a WAV file is only tested.
- The leader that's picked has at least a third of the energy of the loudest microphone. Measuring the energy is only tested.
- A gain never makes a sample louder, so a copy can't clip.
- No bytes can crash the parsing of a .huddle file's header or of its frames. Unwrapping them, playing forged frames and reading damaged WAV files are only tested.
- decode moves no file into place until it has finished writing all of them, and encode saves only where its check of the existing file allows it.

## What's only tested

Alignment, sound quality, the search for delays, the timeline, speed, the refusal of damaged files, and what's left after a kill, a power cut or a failing disk. test/round_trip.py runs the built program on the demo, and slow/largest.py times an hour's meeting and 255 tracks.
