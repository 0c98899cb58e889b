# Notes

## Open questions about the spec
- **Is the courier trusted?** The spec speaks of accidents only, so parcels have checksums but are
  neither signed nor encrypted. Whoever holds the folder can read work, and could forge a receipt.
- **Should deleting a file travel?** The spec doesn't say. It doesn't travel, since that can't lose
  anybody's work. A renamed file travels as a new one.
- **Must a file that's larger than the courier's folder travel?** Files aren't cut into pieces. Such
  a file stays queued, and each report says so, until a larger folder comes.

## Rules that must always hold
1. My work stays queued until its recipient confirms that it's safely saved, and nobody confirms
   what they haven't saved.
2. A damaged parcel never shows up as homework.
3. Nothing arrives twice, even if the program is killed while it unpacks.
4. When both of us changed a file, both copies survive. No arrival ever destroys a file of mine.
5. Which version is newer never depends on a clock or on a file's times.
6. However many trips go wrong, a few good ones deliver all that's owed and fits in the folder.
7. A school takes only what's addressed to it, and leaves the other schools' parcels alone.
