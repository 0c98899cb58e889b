# Notes

## Rules that must always hold
1. My work stays queued until its recipient confirms that it's safely saved, and nobody confirms
   what they haven't saved.
2. A damaged parcel never shows up as homework.
3. Nothing arrives twice, even if the program is killed while it unpacks. The limit is that losing
   nothing comes first. If I edit a file in the instant before its update, and change the new
   version too before the update is undone, as after a kill, the parcel comes again. What may be my
   first edit goes to `earlier_versions/`, and the report says where.
4. When both of us changed a file, both copies survive. No arrival ever destroys a file of mine.
5. Which version is newer never depends on a clock or on a file's times.
6. However many trips go wrong, a few good ones deliver all that's owed and fits in the folder.
7. A school takes only what's addressed to it, and leaves the other schools' parcels alone.
8. With N partners and the same room each time, each partner's oldest parcel that fits the room by
   itself arrives within N good trips of one folder that have it on the route. That's so however the
   route changes, however often I visit it or other folders in between, whatever is queued for the
   others, and even if some other school is never reached. While the route stays the same, N is the
   number on it.
9. Visiting again before the courier leaves, even to correct the route, loses no work and never
   costs a school its turn.
10. A school that's never reached can't keep out the homework of another on the route, if that fits
    easily in half the folder. The limit is a school that has two partners: it leaves half of the
    office's half, so its homework may need `--to office`.
11. Asking for the status changes none of my files, and nothing that a later visit does or reports.
12. With no urgent work queued, or with room for everything, urgency changes nothing that a visit
    packs or reports, even the order of its problems.
13. An urgent parcel never travels off the folder's route, or beyond `--space`.
14. A file that nobody has changed or put back is never queued again.
15. Clearing up never removes another station's whole parcel or receipt.
16. On a disk that can swap two files, a file that's being updated is never missing, even after a
    kill. It holds the old version or the new one, whole.

## Other rules that a user would notice
- The courier is trusted. Parcels have checksums, but are neither signed nor encrypted, so whoever
  holds the folder can read work, and could forge a receipt.
- Rule 3 needs a home whose disk renames a file in one step. On NFS, a file that's deleted, moved or
  replaced after a kill can arrive again. Where case is ignored, `Plan` never arrives beside `plan`,
  and a file for `Math/` lands in `math/` and is sent back. `init` doesn't check the disk.
- A half-unpacked copy that's missing from `.courier` after a kill counts as arrived, and is
  confirmed. If someone had removed it, that parcel isn't sent again. After a kill in an update, the
  old version may wait in `.courier` until the next visit.
- If an edit slips in just before an update, the new version shows for a moment, or until the next
  visit after a kill. Then your edited file is brought back.
- Crossed edits may swap two files, and both survive. If I write A and then B, and you write B and
  then A, we may each end with the other's, hear of no conflict, and find our own in
  `earlier_versions/`.
- A renamed file travels as a new one.
- A file is gone if a folder or a link has taken its place, or a file or a link that of a folder
  above it. A deletion that only an older program's visits saw isn't known.
- Files aren't cut into pieces. One that's larger than the courier's folder stays queued, and each
  report says so, until a larger folder comes.
- Only ordinary files travel, with their names and bytes. Hidden files and empty folders are passed
  over, links and pipes are reported, and permissions and times stay behind.
- Every version that a visit finds is delivered. One that's outdated goes to `earlier_versions/`
  even if your file has the same bytes. It isn't outdated by a newer one that couldn't be unpacked.
- A file that's open for writing, or is edited during the visit, isn't replaced. Its parcel waits in
  the folder, unconfirmed, and the report says to visit again. So does a conflicting copy, while
  your own edit can't be queued.
- Until a conflict is settled, each further edit arrives as another copy beside the other side's
  file. Such a copy travels back only if it's edited, renamed or put back.
- A conflict is settled when a visit finds the copy's bytes in the file, and later edits are then
  updates in whatever order they arrive. An edit of the copy, or of the file before that visit,
  settles nothing.
- Only the first taking of a copy gives way to the other side's edits. Going back to its bytes later
  is an edit, and so is putting the file back.
- If each side takes the other's copy, it's a conflict even if one of them then edits its file.
- If you take an older one of several copies, it arrives as "older than yours", and the other side's
  next edit updates your file.
- A station with an older program still warns of a settling that its own edit has crossed. So may
  an upgraded one, once, if it made that edit before the upgrade.
- If a file or a link is in the place of an arrival's subfolder, the arrival goes at the top of the
  shared folder, named as a conflicting copy.
- A visit waits 5 seconds for another that has the home or the courier's folder, and then gives up.
- The courier's folder has to exist, and can't be inside the home or hold it.
- A sixteenth of the disk's room, up to 1 MiB, is left free for the next stops' receipts. Receipts
  don't count toward `--space`, and grow by about 23 bytes for each parcel ever saved.
- The half that's left free is counted in the disk's blocks, so fewer small files travel than their
  sizes suggest. The room that's halved leaves out all that the station can't repack, such as other
  files, and parcels for a partner whose records are damaged or were started afresh.
- A file isn't queued or unpacked unless the home's disk would still have room for the records:
  1 MiB, the largest record's size, and about 5 KB for each file that's copied in that visit. It's
  reported as a full disk, and waits. If something else takes that room, even a partner's very long
  list of what it owes, visits fail until some is freed.
- A file in the courier's folder that can't be read or removed holds up only itself. A bad folder
  there, or a file in its place, holds up the mail that would go in it. Both are reported at each
  visit, until the courier's folder is mended or replaced.
- Every station reports a piece of a cut-off write that it can't remove. It says nothing of other
  stations' subfolders that it can't list, though a piece may be in one.
- If a kill follows an arrival's move, and its folder then can't be read, that partner's other work
  waits until it can. It also waits if an update that has since been edited can't move its old
  version to `earlier_versions/`.
- Adding a partner doesn't move a lead. If the partner that leads has nothing to travel, or its
  records are damaged, the next on the route goes first, and keeps its place in the line. Going
  first that way doesn't let it take more than half, or pass urgent work.
- The lead's oldest parcel is the oldest of either kind that can travel, and it uses the lead's
  first turn among its own kind. So if it's urgent, no ordinary parcel goes ahead of urgent work.
- While half is left, an urgent parcel that's larger than half waits until it's the lead's oldest,
  unless the visit has `--space`.
- Urgency only decides what's packed. Files are numbered, queued and unpacked in the usual order,
  even in a home that's nearly full.
- A new folder's lead passes to the first in its line that's on the route. A visit that leaves a
  known folder with the same lead passes none, even after a trip, as on a route of one school.
- If a receipt that can't be read hides a trip, and that visit's new route changes the lead, that
  trip moves nobody back in the line.
- A folder that's only guessed at has no route, unless a visit that was cut off may have removed its
  last receipt.
- A route that names every partner is still a route, so a partner that's added later isn't on it.
- Parcels that the station can't repack stay in the folder, even if their partner is off the route.
- After a visit that was cut off while it unpacked, the status counts as if that were finished. It
  doesn't list the arrivals that would be given up, and can't foresee a write that would fail.
- A parcel that fits the room by itself, but not beside those ahead of it, does use up a turn. But
  one that the disk turns down, though its size said that it would fit, doesn't.
- A receipt from a program without stamps is removed from the folder once it's taken in.
- A visit that's cut off leaves its news to the next report, which may repeat some.
- Confirmed work isn't sent again, even to a station that has lost its disk. To resend a file,
  rename it, or take it away for one visit.
- A station whose records are damaged stops trading with the partners concerned. Removing `.courier`
  and running `init` again starts afresh: all its files are sent again, and queued versions that are
  no longer in the shared folder are lost.
