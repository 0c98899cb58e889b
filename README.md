# Coursework by Courier

`courier` carries lessons and homework between village schools and a district office that have no
network between them. The files travel in a folder that someone takes from one to the next, such as
on a USB stick. Work is sent again until the other side confirms that it's saved, so a lost trip, an
old copy of the folder or a stick that's pulled out too soon only causes a delay.

To build it for Linux, run `stet release -o out/courier`, and put out/ on your PATH.

## A first round trip
Each school or office is a *station*, with a name, a home folder and some *partners*. Its home has a
shared folder for each partner, and whatever you put or change there travels to that partner. Each
version of a file travels as a numbered *parcel*, and is confirmed by a *receipt*.

You can play every part on one computer, in an empty folder. First set up an office that has two
schools, and then one of the schools. `init` takes the home, the station's name and its partners.
```sh
courier init district office chaska pisac
courier init school chaska office
mkdir stick
```
The office writes a lesson, and packs it on the stick with a *visit*.
```sh
echo "Add fractions" > district/chaska/lesson.txt
courier visit district stick
```
The teacher has homework to send. Her visit takes in the lesson, and packs the homework.
```sh
echo "1/2 + 1/4 = 3/4" > school/office/ana.txt
courier visit school stick
```
```text
== chaska and office ==
Arrived (1):
  #1 lesson.txt
Owed to office, until it confirms (1):
  #1 ana.txt (in the folder)
```
Back at the office, the homework arrives as `district/chaska/ana.txt`, and the lesson is confirmed.
```sh
courier visit district stick
```
```text
== office and chaska ==
Arrived (1):
  #1 ana.txt
Confirmed as saved by chaska (1):
  #1 lesson.txt
Nothing is owed.

== office and pisac ==
Nothing arrived.
Nothing is owed.
```
When the stick next reaches the school, the teacher learns that her homework is safe.
```sh
courier visit school stick
```
```text
== chaska and office ==
Nothing arrived.
Confirmed as saved by office (1):
  #1 ana.txt
Nothing is owed.
```

## Everyday use
Make a visit whenever the courier comes, and again if you add work before the courier leaves. Close
your files first, since one that's open for writing is neither queued nor replaced. After any
trouble, just visit again. The stick never has the only copy of queued work, so you can replace it.
A visit exits with 0, with 1 if it met problems, or with 2 if it couldn't start.

- `courier add district lares` adds a partner.
- `courier status district` says how much each partner is owed, and how much is *still to come* from
  it. It needs no stick, and changes nothing.
- `courier visit district stick --space 500M` packs no more than that.
- `courier visit district stick --to chaska,lares` gives this stick a *route*, so that it only gets
  parcels for those partners. The route lasts until you give another, or remove it with `--to-all`.

**When a newer version arrives,** it takes your file's place, and the old one moves to
`earlier_versions/` in your home. One that turns up late goes straight there, as "older than yours".
The program never deletes your files, so empty that folder when you like. If you delete a file, your
partner keeps its own.

**When both sides change a file,** each keeps its own, and gets the other's beside it, as in
`marks (from office, parcel 2).csv`. To settle it, one side moves that copy over its own file, and
visits before editing it again.

**When space is short,** receipts go first, and then the partners take turns, each with its oldest
parcel first. The partner that goes first *leads*, and the lead passes on after each trip. Whatever
doesn't fit stays queued, and the report says so. If the stick goes to several partners and work is
still to come from one of them, a visit without `--space` leaves half of the room for that work.

**To send something urgently,** put it anywhere below a folder named exactly `urgent` at the top of
the shared folder, as in `district/chaska/urgent/exam.txt`. It goes ahead of every ordinary parcel
but the lead's oldest.

NOTES.md has the finer rules.

## Limits
**Disks and trust**
- The courier is trusted. Whoever holds the stick can read the work, and could forge a receipt.
- The stick may be FAT, but a home belongs on a local disk that tells upper case from lower, such as
  ext4, XFS or Btrfs. `init` doesn't check that. On NFS, a file can arrive twice after a kill. On a
  disk that can't swap two files, one that's being updated is missing for a moment, or after a kill
  until the next visit.
- Linux can only tell that a file is open for writing if it's on a local disk, and you own it or are
  root. Any other file is queued as it stands, and so is one that was closed half done.
- Leave `.courier` in your home alone. If a half-unpacked copy is removed from it after a kill, that
  parcel is confirmed though it never arrived.
- Confirmed work isn't sent again, even to a station that has lost its disk or gone back to a
  backup. To resend a file, rename it, or take it away for one visit.
- Partners may use an older program, but that can't open a home that this one has written to.

**Changing your mind**
- Queued work can't be taken back.
- A damaged queued copy is owed for good once its file has been edited, unless you put the old bytes
  back for a round trip.
- If you edit a conflicting copy, visit, and then move it over your file, that edit can also arrive
  under the copy's name, even on the same trip. So move the copy first, visit, and then edit.
- If I write A and then B while you write B and then A, we may each end with the other's version and
  hear of no conflict. Our own are then in `earlier_versions/`.
- An update can arrive twice if you edit both its old and its new version while it's under way. No
  edit is lost, and the report says where to look.

**A stick that's short of room**
- Files aren't cut into pieces, so one that's larger than the stick waits for a larger stick.
- Homework that's larger than about half the stick may need `--space` at the office, to keep room.
- A school that has two partners leaves half of the office's half, which can keep its own homework
  out. `--to office` avoids it.
- A station that's passed in both directions, with room for one parcel, can pack the wrong one every
  time. `--to` avoids it.
- A parcel that's too large for a school's own disk holds up what doesn't fit beside it. `--space`
  at the sender avoids it.
- The receipt of a school that owes 15,000 files may not fit a stick that's full for a closed
  school. Then none of them travels, until the office frees room with `--to` or `--space`.
- An urgent parcel waits whenever it doesn't fit beside the lead's oldest. While half is left, one
  that fits can also stay behind, though ordinary ones travel. With `--space`, no half is left.
- With 20,000 queued files, a nearly full stick makes a visit slow. `--space` avoids it.
- A station knows a stick by the receipts in it, so leave those there. An emptied stick loses its
  route and its turns, and sticks that are emptied every week can shut a school out for good. A
  stick can also lose them if its receipts can't be read, or the home's records can't be saved. The
  report's first line shows the route.

## What's proved, and what's only tested
The compiler proves the first part of each item for every input. The numbers are those of the rules
in NOTES.md.

- **Work stays queued until it's confirmed (1).** A parcel only leaves the queue through a receipt
  that names it, whose checksum holds, and that this partner wrote for this station. A receipt is
  made to name just what the records count as saved, and they never forget one of those. A change to
  a partner's records is only used once it's saved, and clearing up never removes a queued copy.
  Writing the receipt and reading the records back are only tested.
- **Only sound work arrives (2).** A parcel's copy is only moved into place after it has been read
  again and found to have the right checksum, unless an earlier swap is being finished or undone. It
  only counts as saved once that step has succeeded. Working out a checksum, and telling what a run
  that was cut off had moved, are only tested.
- **Nothing of yours is written over (4, 14).** Files are only moved by a swap, or by a call that
  refuses to replace one. The proof trusts those calls, though on a disk that has neither such
  renames nor hard links, a file that's made in that instant could be replaced. The program only
  chooses to replace a file with a version that was made from it, or from one in its past that had
  the same bytes. If both sides changed it in different ways, it chooses to keep both, unless the
  arrival is outdated. An update only moves the old file away first if the disk refused to swap.
  Finding the changes, telling a copy that was just taken from an edit, carrying out the choice, and
  where the program's other writes go are only tested.
- **No time decides which version is newer (5).** The program never reads the date, and the file
  details that it asks for don't depend on their times. The proof trusts that its other file calls
  reveal none. An edit is queued with all of its file's past, and the records never forget what an
  arrival was made from. That a parcel carries its past intact is only tested.
- **A station takes only its own mail (7).** It only takes in parcels that name it and that partner,
  and removes nothing outside their subfolder while it does. Clearing away cut-off writes only
  removes hidden files in the subfolders for mail. That packing spares other mail is only tested.
- **Each partner gets to lead (8, 9).** While the partners stay the same, and no exact copy of the
  stick is visited, each of N partners leads one of any N trips of that stick that have it on the
  route. A stick that looks just as it was left never counts as having made a trip. One that's known
  by its receipts keeps its route until it's given another. Reading the stick, and remembering all
  this until the next run, are only tested.
- **Packing keeps to its order and its limits (8, 10, 12).** The lead's oldest parcel ranks first,
  and is chosen if it fits. No other ordinary parcel ranks ahead of an urgent one. While half is
  left, only the lead's oldest is chosen beyond it. Nothing is handed over to be written that's off
  the route or beyond `--space`. Each of these is proved of one step. Measuring the room, deciding
  what's urgent or can travel, and what ends up on the stick are only tested.
- **The status changes nothing (11).** It only opens, locks and reads. Its counts are only tested.
- **Only a file that's changed or put back is queued (13),** and none that Linux says is open for
  writing. Finding that a file has gone is only tested.
- **"Still to come" leaves nothing out.** After a receipt is taken in, the list has all that it owes
  and that isn't saved. That an arrival leaves the list is only tested.

Every run checks the checksums of parcels, receipts and records, and that a parcel names a file
inside the shared folder.

Take everything else as only tested, including the reports' wording and these two promises:
- Nothing arrives twice (3) or is lost through a kill, a power cut, a failing disk, or an edit or
  another visit at the same moment. See src/faults.tests, src/updates.tests and test/kills.py.
- Everything arrives in the end (6). src/year.tests rehearses twelve school years of bad trips.

By hand, on a fast disk, a visit with 10,000 new files took 7 s, and one with a 5 GB file took 24 s.
The program has been tried on a simulated FAT disk, but not on a real stick.

## Reading the code
Start with src/visit.stet, which has the steps of a visit. The code calls the courier's folder the
*bag*, each subfolder for mail a *pocket*, and the records of one partner a *ledger*. The top of
src/main.stet lists its other words. src/history.stet decides which version is newer,
src/unpacking.stet and src/moving.stet make a kill safe, and src/packing.stet chooses what travels.
To check a change, run `stet prove --thorough` and then `stet test --thorough --scripts`.
