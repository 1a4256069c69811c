# Notes

## Open questions
- **Does the rate cover the whole file?** It's taken to: header and checksums included, over the length of the longest track. So a rate that can't pay for a leader in every frame is refused, and the message gives the lowest rate that can. A clip of a few milliseconds needs a very high rate, and a recording with no samples fits none.
- **How much unexplained sound is "too much"?** There's no fixed threshold. A copy earns bits when it has more unexplained sound than any other track that could use them, and the spare bits are enough to halve it. So at a high rate, a room's echo or noise earns bits too.
- **What if the neediest track can't afford its next step?** The bits go to the next neediest that can.

## Rules that must always hold
1. Every track comes back exactly as long as it went in, and in step with the others.
2. A copied track always refers to one that's coded directly in the same frame.
3. The file is never larger than the rate that I chose allows.
4. Spare bits go first to the track with the most unexplained sound.
5. The lead follows whoever is speaking, and the leader is always coded directly.
6. A damaged file is refused, and a run that fails never costs me a recording or passes off half a file as whole.
7. Encoding and decoding are faster than playback.
