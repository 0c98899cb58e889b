# Notes

## Rules that must always hold
README.md's "Limits" says where these are known to fall short.

1. My work stays queued until its recipient confirms that it's safely saved, and nobody confirms
   what they haven't saved.
2. A damaged parcel never shows up as homework.
3. Nothing arrives twice, even if the program is killed while it unpacks. The limit is that losing
   nothing comes first. If I edit a file in the instant before its update, and change the new
   version too before the update is undone, as after a kill, the parcel comes again. What may be my
   first edit goes to `earlier_versions/`, and the report says where.
4. When both of us changed a file, both copies survive. No arrival ever destroys a file of mine.
5. Which version is newer never depends on a clock or on a file's times.
6. However many trips go wrong, a few good ones deliver all that's owed and fits in the folder.
7. A station takes only what's addressed to it, and leaves the others' mail alone. Clearing up never
   removes another station's whole parcel or receipt.
8. With N partners and the same room each time, each partner's oldest parcel that fits the room by
   itself arrives within N good trips of one folder that have it on the route. That's so however the
   route changes, however often I visit it or other folders in between, whatever is queued for the
   others, and even if some other school is never reached. While the route stays the same, N is the
   number on it.
9. Visiting again before the courier leaves, even to correct the route, loses no work and never
   costs a school its turn. With the same work, route and room, the same parcels stay in the folder.
10. A school that's never reached can't keep out the homework of another on the route, if that fits
    easily in half the folder.
11. Asking for the status changes none of my files, and nothing that a later visit does or reports.
12. Urgency only decides which parcels get the room, and never takes one off the route or beyond
    `--space`. Files are numbered, queued and unpacked in the usual order. With room for everything,
    it changes nothing that a visit packs or reports, even the order of its problems.
13. A file that nobody has changed or put back is never queued again.
14. On a disk that can swap two files, a file that's being updated is never missing, even after a
    kill. It holds the old version or the new one, whole.

## Other rules that a user would notice
**What's queued**
- Only ordinary files travel, with their names and bytes. Hidden files and empty folders are passed
  over, links and pipes are reported, and permissions and times stay behind. A renamed file is new.
- Every version that a visit finds is delivered, even while a later one is open for writing.
- Once a visit has found a file gone, putting it back is an edit, whatever its bytes. It's gone if a
  folder or a link has taken its place, or a file or a link that of a folder above it. It isn't if
  it merely couldn't be read, or if only an older program's visits missed it.

**What arrives**
- A version is "older than yours" if it arrives after or with one that was made from it, wherever
  that went and whatever my file holds, but not if the newer one couldn't be unpacked.
- An arrival waits in the folder, unconfirmed, while my file is open for writing, is being edited or
  has an edit that can't be queued. If an edit slips in just before an update, the new version shows
  for a moment, or until the next visit after a kill, and then my file is brought back.
- If a file or a link is in the place of an arrival's subfolder, the arrival goes at the top of the
  shared folder, named as a conflicting copy.
- On a disk that can't swap, a line that's appended while a file is missing becomes the whole file,
  and the old lines are in `earlier_versions/`. Where case is ignored, `Plan` never arrives beside
  `plan`, and a file for `Math/` lands in `math/` and is sent back.

**Conflicts**
- Until a conflict is settled, each further edit arrives as another copy. A copy only travels back
  if it's edited, renamed or put back.
- It's settled when a visit finds the copy's bytes in the file, and later edits are then updates in
  any order. An edit of the copy, or of the file before that visit, settles nothing.
- While my file holds just the copy that I took, any version that was made from that copy updates
  it. My settling still travels, and is "older than yours" if the other side has edited since. Only
  the first taking gives way like this, and going back to those bytes later is an edit.
- If each side takes the other's copy, it's still a conflict, even if one then edits its file.
- A station with an older program warns of a settling that its own edit has crossed. So may an
  upgraded one, once, if it made that edit before the upgrade.

**Room in the folder**
- After the lead's oldest parcel that can travel, urgent parcels take their turns from the lead, and
  then ordinary ones take their own. The lead's oldest uses its first turn among its own kind.
  Parcels that are already in the folder give way like any others.
- A parcel that doesn't fit beside those ahead of it uses up a turn, and lets smaller ones pass. One
  that can't travel anyway uses up none. That's one that's larger than all the room, that the disk
  turns down, or that can't be packed.
- If the lead has nothing that can travel, or its records are damaged, the next on the route goes
  first, but has none of a lead's rights and keeps its place in the line.
- While half is left, only the lead's oldest may take more than half, and then it goes alone. The
  half is counted in the disk's blocks. Only partners on the route count toward leaving it.
- What the station can't repack stays in the folder, even off the route, and isn't part of the room.
  That includes parcels for a partner whose records are damaged or were started afresh. No station
  leaves room for the mail between others.
- A sixteenth of the disk's room, up to 1 MiB, is left free for the next stops' receipts. Receipts
  don't count toward `--space`, and grow by about 23 bytes for each parcel ever saved.

**Routes and leads**
- A route has every partner that any `--to` names, and never gains one that's added later. Parcels
  for the others are taken out and listed as `left behind: not on this route`, but their changes are
  still queued, their mail is taken in, and their receipts travel.
- Each folder has its own line of partners. The first in it that's on the route leads, and the
  others follow in the order added. After a trip, the partner that led it moves to the back. An
  added partner joins each line just behind the one added before it.
- A folder is known for good by any receipt from the station's latest visit to it, whatever its
  path. An exact copy is taken for the folder itself, and after a visit to one, the other is older.
- A new, emptied or older folder has no route. Its line starts with the partner after the one that
  any lead last passed to, and a station's first line with its second partner. A new folder's lead
  counts as passing one, and so does any change of a folder's lead, but nothing else.
- A trip shows by a change in the partners' receipts, or in the station's own receipts or its
  parcels' names. So one that reached no partner doesn't show, nor does a visit that took nothing
  and left no readable receipt. If a trip is hidden that way, and a new route then changes the lead,
  it moves nobody back.
- A visit that's cut off costs no turn, and after it only the others' receipts show a trip. If it
  may have left no receipt, the next folder that has none of mine, and looks as that one could, gets
  the same lead. If both have my subfolders in them, it gets the same route too.
- If my own receipts can't be read, a folder gets the lead of the last one that had the same
  receipts from others, but not its route. If there's none, it counts as new.
- After an upgrade from a program with one lead, only the last folder is known, and only while it's
  as it was left. If that program put no stamps on its receipts, none is. A receipt that has no
  stamp is removed once it's taken in.

**Reports and the status**
- A receipt that owes a parcel that's neither saved nor "still to come" replaces that list with its
  unsaved parcels. Any other removes nothing. So a folder from before a partner's fresh start can
  bring its old list back, until it owes something again.
- A visit that's cut off leaves its news to the next report, which may repeat some.
- The status has the counts that a visit to an empty folder would list now, given room in the home.
  It counts cut-off unpacking as finished, but lists no arrival that would be given up, and can't
  foresee a failed write. Its other problems, its exit code and its wait are a visit's.

**Trouble**
- The courier's folder has to exist, and can't be inside the home or hold it. A visit waits 5
  seconds for another that has either of them, and then gives up.
- Before it packs, any station silently removes the hidden pieces of cut-off writes, whoever's they
  were, but no file that the program didn't write. It reports a piece that it can't remove, but not
  another station's subfolder that it can't list.
- A bad file in the courier's folder holds up only itself. A bad subfolder, or a file in its place,
  holds up the mail that would go in it. Both are reported at each visit.
- A file isn't queued or unpacked unless the home's disk would still have room for the records:
  1 MiB, the largest record's size, and about 5 KB for each file that's copied in that visit. It's
  reported as a full disk, and waits. If something else takes that room, even a partner's very long
  list of what it owes, visits fail until some is freed.
- After a kill in an update, the old version may wait in `.courier` until the next visit. A
  partner's other work waits while the folder of an arrival that has moved can't be read, or while
  an update that has since been edited can't move its old version to `earlier_versions/`.
- A station whose records are damaged stops trading with the partners concerned. Removing `.courier`
  and running `init` again starts afresh: all its files are sent again, and queued versions that are
  no longer in the shared folder are lost.
