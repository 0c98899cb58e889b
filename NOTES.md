# Notes

## Open questions about the spec
None.

## Rules that must always hold
1. My work stays queued until its recipient confirms that it's safely saved, and nobody confirms
   what they haven't saved.
2. A damaged parcel never shows up as homework.
3. Nothing arrives twice, even if the program is killed while it unpacks.
4. When both of us changed a file, both copies survive. No arrival ever destroys a file of mine.
5. Which version is newer never depends on a clock or on a file's times.
6. However many trips go wrong, a few good ones deliver all that's owed and fits in the folder.
7. A school takes only what's addressed to it, and leaves the other schools' parcels alone.
8. With N partners and the same room each time, each partner's oldest parcel that fits the room by
   itself arrives within N good trips in a row. That's so however often I visit between trips,
   whatever is queued for the others, and even if some other school is never reached.
9. Visiting again before the courier leaves never costs a school its turn.

## Other rules that a user would notice
- The courier is trusted. Parcels have checksums, but are neither signed nor encrypted, so whoever
  holds the folder can read work, and could forge a receipt.
- Deleting a file doesn't travel. A renamed file travels as a new one.
- Files aren't cut into pieces. One that's larger than the courier's folder stays queued, and each
  report says so, until a larger folder comes.
- Only ordinary files travel, with their names and bytes. Hidden files and empty folders are passed
  over, links and pipes are reported, and permissions and times stay behind.
- Every version that a visit finds is delivered. One that arrives after a newer one goes straight to
  `earlier_versions/`.
- A file that's open for writing, or is edited during the visit, isn't replaced. Its parcel waits in
  the folder, unconfirmed, and the report says to visit again.
- Until a conflict is settled, each further edit arrives as another copy beside the other side's
  file. Such a copy travels back only if it's edited or renamed.
- If a file or a link is in the place of an arrival's subfolder, the arrival goes at the top of the
  shared folder, named as a conflicting copy.
- A visit waits 5 seconds for another that has the home or the courier's folder, and then gives up.
- The courier's folder has to exist, and can't be inside the home or hold it.
- A sixteenth of the disk's room, up to 1 MiB, is left free for the next stops' receipts. Receipts
  don't count toward `--space`, and grow by about 23 bytes for each parcel ever saved.
- Adding a partner doesn't move the lead. If the partner that leads has nothing to travel, or its
  records are damaged, the next goes first, and still leads the next trip.
- A parcel that fits the room by itself, but not beside those ahead of it, does use up a turn. But
  one that the disk turns down, though its size said that it would fit, doesn't.
- A receipt from a program without stamps is removed from the folder once it's taken in.
- A visit that's cut off leaves its news to the next report, which may repeat some.
- Confirmed work isn't sent again, even to a station that has lost its disk. To resend a file,
  rename it.
- A station whose records are damaged stops trading with the partners concerned. Removing `.courier`
  and running `init` again starts afresh: all its files are sent again, and queued versions that are
  no longer in the shared folder are lost.
- Rule 3 has one gap. On a disk whose renames aren't atomic, if the power fails during one and the
  user deletes that file before the next visit, it arrives again. On NFS, where a rename takes two
  steps, a kill between them can do the same.
