# Notes

## Open questions about the spec
- **Must a home work on NFS, or on a disk that ignores case?** On NFS a rename takes two steps.
  After a kill between them, a file that the user deletes, moves or replaces before the next visit
  arrives again, against rule 3. So it may after a power cut, on any disk whose renames aren't
  atomic. Where case is ignored, `Plan` never arrives beside `plan`, and is reported as being
  changed, while a file that arrives for `Math/` lands in `math/` and is sent back. `init` could
  refuse such disks.
- **Which gives way if `.courier` loses a half-unpacked copy, rule 1 or rule 3?** After a kill, a
  missing copy is taken for one that arrived and that the user took away, so it's confirmed. If
  someone had removed it instead, that parcel is lost. The other choice would send again any file
  that's taken away before the next visit.
- **Is a version that I've taken back still mine?** Say I write A and then B, you write B and then
  A, and the first two parcels arrive before the last two. Each seems to agree with the other's
  file, so we swap files and hear of no conflict, with our own in `earlier_versions/`. Calling that
  a conflict would also make one of some edits that follow an agreement.

## Rules that must always hold
1. My work stays queued until its recipient confirms that it's safely saved, and nobody confirms
   what they haven't saved.
2. A damaged parcel never shows up as homework.
3. Nothing arrives twice, even if the program is killed while it unpacks.
4. When both of us changed a file, both copies survive. No arrival ever destroys a file of mine.
5. Which version is newer never depends on a clock or on a file's times.
6. However many trips go wrong, a few good ones deliver all that's owed and fits in the folder.
7. A school takes only what's addressed to it, and leaves the other schools' parcels alone.
8. With N partners and the same room each time, each partner's oldest parcel that fits the room by
   itself arrives within N good trips in a row of one folder. That's so however often I visit it or
   other folders in between, whatever is queued for the others, and even if some other school is
   never reached.
9. Visiting again before the courier leaves never costs a school its turn.
10. A school that's never reached can't keep out another's homework that fits easily in half the
    folder.

## Other rules that a user would notice
- The courier is trusted. Parcels have checksums, but are neither signed nor encrypted, so whoever
  holds the folder can read work, and could forge a receipt.
- Deleting a file doesn't travel. A renamed file travels as a new one.
- Files aren't cut into pieces. One that's larger than the courier's folder stays queued, and each
  report says so, until a larger folder comes.
- Only ordinary files travel, with their names and bytes. Hidden files and empty folders are passed
  over, links and pipes are reported, and permissions and times stay behind.
- Every version that a visit finds is delivered. One that arrives after a newer one goes straight to
  `earlier_versions/`.
- A file that's open for writing, or is edited during the visit, isn't replaced. Its parcel waits in
  the folder, unconfirmed, and the report says to visit again. So does a conflicting copy, while
  your own edit can't be queued.
- Until a conflict is settled, each further edit arrives as another copy beside the other side's
  file. Such a copy travels back only if it's edited or renamed.
- A conflict is settled when a visit finds the copy's bytes in the file, and later edits are then
  updates in whatever order they arrive. If the copy's name had to be shortened or moved to the top,
  they're updates only once the settling version has arrived.
- If a file or a link is in the place of an arrival's subfolder, the arrival goes at the top of the
  shared folder, named as a conflicting copy.
- A visit waits 5 seconds for another that has the home or the courier's folder, and then gives up.
- The courier's folder has to exist, and can't be inside the home or hold it.
- A sixteenth of the disk's room, up to 1 MiB, is left free for the next stops' receipts. Receipts
  don't count toward `--space`, and grow by about 23 bytes for each parcel ever saved.
- The half that's left free is counted in the disk's blocks, so fewer small files travel than their
  sizes suggest. The room that's halved leaves out all that the station can't repack, such as other
  files, and parcels for a partner whose records are damaged or were started afresh.
- A file isn't queued or unpacked unless the home's disk would still have room for the records:
  1 MiB, the largest record's size, and about 5 KB for each file that's copied in that visit. It's
  reported as a full disk, and waits. If something else takes that room, even a partner's very long
  list of what it owes, visits fail until some is freed.
- A file in the courier's folder that can't be read or removed holds up only itself. A bad folder
  there, or a file in its place, holds up the mail that would go in it. Both are reported at each
  visit, until the courier's folder is mended or replaced.
- If a kill follows an arrival's move, and its folder then can't be read, that partner's other work
  waits until it can.
- Adding a partner doesn't move a lead. If the partner that leads has nothing to travel, or its
  records are damaged, the next goes first, and still leads the next trip. Going first that way
  doesn't let it take more than half.
- A parcel that fits the room by itself, but not beside those ahead of it, does use up a turn. But
  one that the disk turns down, though its size said that it would fit, doesn't.
- A receipt from a program without stamps is removed from the folder once it's taken in.
- A visit that's cut off leaves its news to the next report, which may repeat some.
- Confirmed work isn't sent again, even to a station that has lost its disk. To resend a file,
  rename it.
- A station whose records are damaged stops trading with the partners concerned. Removing `.courier`
  and running `init` again starts afresh: all its files are sent again, and queued versions that are
  no longer in the shared folder are lost.
