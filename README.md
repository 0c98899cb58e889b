# Coursework by Courier

`courier` carries lessons and homework between village schools and a district office, in a folder
that someone takes from one to the next, such as on a USB stick. It recovers from lost trips, old
copies of the folder and writes that were cut off.

Build it for Linux with `stet release -o out/courier`, and put out/ on your PATH.

## Using it
Each school or office is a *station*, with a home folder, a name and some partners. Its home has a
folder for each partner. Whatever is put or changed there travels to that partner. A home belongs on
a local disk that tells upper case from lower. The courier's folder may be on FAT.

```sh
courier init district office chaska pisac   # at the office: HOME NAME PARTNERS...
courier init school chaska office           # at a school
mkdir stick                                 # the courier's folder

echo "Add fractions" > district/chaska/lesson.txt
courier visit district stick

echo "1/2 + 1/4 = 3/4" > school/office/ana.txt
courier visit school stick
```
The last visit prints:
```text
== chaska and office ==
Arrived (1):
  #1 lesson.txt
Owed to office, until it confirms (1):
  #1 ana.txt (in the folder)
```
- `courier add district lares` adds a partner.
- `courier visit district stick --space 500M` packs no more than that. Homework that's larger than
  about half the folder may need it at the office, to keep room.
- A file in `district/chaska/urgent/` skips the backlog when space is short.
- `courier visit district stick --to chaska,lares` gives this folder a route, and `--to-all` removes
  it. `--to chaska --to lares` means the same.
- `courier status district` says who is waiting, and needs no folder.
- A visit exits with 0, with 1 if it met problems, or with 2 if it couldn't start. After any
  trouble, just visit again. The courier's folder never has the only copy of queued work, so it may
  be emptied or replaced.

**A folder that has a route** only gets parcels for the partners on it. Those for the others are
taken out, stay queued, and are listed as `left behind: not on this route`. For every partner,
changes are still queued, mail is taken in and receipts travel. The report begins with the route, as
in `This folder goes to chaska, lares.` The station remembers it for as long as it knows the folder,
or until another `--to` replaces it. A new, emptied or older folder has none, and goes to all
partners. A partner that's added later joins no route. You can correct a route before the courier
leaves, at no cost to anyone's turn.

**The status** has a line for each partner, such as `chaska: 2 owed (1,006 bytes), 0 still to come`.
The counts are those that a visit to an empty folder would list now, given room in the home, so they
include files that are new, changed or put back. It queues nothing, and changes nothing. Damaged
records and files that couldn't be queued are listed afterwards as problems. It exits, and waits for
another visit, as a visit does.

**When both sides change a file,** each keeps its own, and gets the other's beside it, as in
`marks (from office, parcel 2).csv`. To settle it, one side moves the other's copy over its own.
While your file holds just the copy that you took, any version that was made from that copy updates
it. Your settling still travels, and if the other side has edited since, it arrives there as "older
than yours". If each side takes the other's copy, that's still a conflict.

**When a newer version arrives,** the old one moves to `earlier_versions/` in the home folder. The
program never deletes your files, so empty that when you like. A version that arrives after or with
one that was made from it goes straight there, as "older than yours". That's so wherever the newer
one went, even if you've deleted it since, and whether or not your own file is there.

**A file that's being updated is never missing,** even after a kill. It holds the old version or the
new one, whole, so a line that's appended to it joins the others. That needs a home whose disk can
swap two files in one step, as ext4, XFS and Btrfs can. On one that can't, such as NFS, the file is
missing for a moment, or after a kill until the next visit. A line that's appended then becomes the
whole file, and the old lines are in `earlier_versions/`.

**When a file is deleted,** the partner keeps its own. Once a visit has found the file gone, putting
it back counts as an edit, whatever its bytes. A file that merely couldn't be read isn't gone. One
that's removed and restored between two visits stays unchanged, and doesn't travel again.

**When a new or changed file is open for writing,** it isn't queued, and the report says to close it
and visit again. Its versions that are already queued still travel. Linux can only tell for a file
on a local disk that you own, or for any there if you're root. Any other file is queued as it
stands, and so is one that its writer has closed half done.

**"Still to come"** lists what a partner has said it owes, until that arrives. A receipt that owes a
parcel that's neither saved here nor on the list replaces the list with its unsaved parcels. Any
other receipt removes nothing. So if a partner starts afresh, its old list goes once it owes new
work. A folder from before the fresh start can bring the old list back, until that partner owes
something again.

**When a visit is cut off,** it may leave a hidden piece of a parcel or a receipt in the folder. The
next visit at any station frees that room before it packs, whoever the piece was from or for. That
has no line in the report, and isn't a sign of a trip. Other stations' whole parcels and receipts
stay, as do files that the program didn't write.

**When space is short,** receipts go first. Then partners take turns, each with its oldest parcel
first, and a parcel that doesn't fit lets smaller ones pass. A parcel that can't travel in this
folder anyway uses up none of its partner's turns. That's one that is larger than all the room, or
too large for the disk to hold as one file, or that can't be packed. It stays queued, and is
reported.

**Urgent work skips the backlog.** A file is urgent if it's anywhere below a folder named exactly
`urgent` at the top of a shared folder, such as `district/chaska/urgent/exam.txt` or
`school/office/urgent/june/roof.txt`. So `Urgent/a.txt`, `math/urgent/a.txt` and `urgent.txt` are
ordinary. That's so at any station, and for parcels that are already queued. The file arrives under
the same path, and a school needn't upgrade to receive it. When space is short, the room goes to:
1. The lead's oldest parcel that can travel, urgent or not. Otherwise urgent work could shut a
   school out for good.
2. Urgent parcels. Partners take turns from the lead, each with its oldest first.
3. Ordinary parcels, which take their own turns in the same way. Urgent ones use up none of those.

So ordinary parcels stay behind to make room, even those for other partners, or those that are
already in the folder. An urgent parcel that doesn't fit lets smaller ones pass, and stays queued.
It never travels off the route or beyond `--space`, and the rule about half the room holds for it
too. It waits whenever it doesn't fit beside the lead's oldest, so with room for just one lesson it
may still wait for the backlog.

**Half the room is left for work that's still to come.** Without `--space`, a station does that
whenever the folder goes to two or more partners, and its report lists any from one of them. Only
the lead's own oldest parcel that can travel may take more than half, and then it goes alone.
Whether a parcel can travel still goes by all the room. The rule has a limit: a school that has two
partners leaves half of the office's half, which can keep its own homework out. It can use
`--to office` to pack in all the room.

**Each folder has its own line of partners, which moves once for each trip.** The first in line
that's on the route *leads*: it has the first turn, and the others follow in the order that they
were added. A station knows a folder by any receipt from its latest visit to it, whatever the path,
and it forgets none.
- A known folder keeps its line if it's as that visit left it, with no partner having visited since,
  even if you change the route. So visit as often as you like before the courier leaves. New work
  takes its turn, and with the same work, route and room, the same parcels stay in the folder.
- Otherwise the partner that led that trip moves to the back. That's so even if a partner has
  visited with nothing to take or to say.
- Any other folder (new, emptied, or an older copy) starts its line with the partner after the one
  that any lead last passed to, and goes round in the order added. A station's first line starts
  with its second partner, if it has two or more. A new folder's lead counts as passing one, and so
  does any change of a folder's lead.
- An added partner joins each line just behind the one that was added before it.

A station goes by a random stamp that each visit leaves on its receipts, and by the names of its own
parcels. That has limits:
- An emptied folder loses its own lead. So with two schools, two sticks that are emptied weekly each
  get the same lead every week, and can shut both out when space is short. Leave the receipts in.
- It loses its route and its line too, and giving the route again doesn't bring the line back. One
  stick that's emptied weekly, and goes `--to lares` and `--to chaska,pisac` in turn, is never led
  by pisac.
- A trip that reached no partner looks like no trip. So does a partner's visit that took nothing and
  couldn't write a receipt, or whose receipt can't be read.
- An exact copy is taken for the folder itself. Once you've visited one, the other is an older copy.
- Other files, other stations' mail to each other and damage inside a parcel aren't signs of a trip.
- A visit that's cut off costs no turn. After it, only a change in the others' receipts is a sign of
  a trip. It may have left no receipt, so the next folder that has none of yours, and looks as that
  one could, gets the same lead. If both have your subfolders in them, it gets the same route too.
- If your own receipts can't be read, a folder gets the lead of the last one that had the same
  receipts from others. If there's none, it counts as new. Either way it can lose its route, as it
  does if the visit reports that it couldn't save the home's records. Check the report's first line.
- After an upgrade from a program that had one lead, only the last folder is known, and only while
  it's as it was left. If that program had no stamps, none is. Partners may go on using an older
  program, but it can't open a home that this one has written to, and calls it damaged.

## How it works
A parcel is one version of one file, with checksums and a list of the versions that it was made
from. That list is what makes it newer. At every visit, a station packs again all that's not yet
confirmed, and a receipt for all that it has ever saved. src/visit.stet has the steps of a visit,
src/bag.stet the folder's layout, src/survey.stet the signs of a trip, src/leads.stet how folders
are told apart, src/lines.stet who leads, and src/unpacking.stet and src/moving.stet the reason why
a kill is safe.

## What's proved, and what's tested
The numbers are those of the rules in NOTES.md. Each item says what's proved for every input, and
then where that proof stops. A heading names a rule, and only the parts under it are proved.
NOTES.md and REVIEWS.md give the cases in which a rule is known to fall short.

**Work stays queued until it's confirmed (1).**
- A parcel leaves the ledger's queue only through a receipt that names it, whose checksum holds, and
  that this partner wrote for this station. The receipt that's made for a partner names just the
  parcels that its ledger counts as saved, and the ledger never forgets one of those. Writing the
  receipt to the folder is only tested.
- A change to a ledger is only used once it has been saved. Clearing away old copies never removes
  one that's queued or being unpacked. Adding a partner never writes a ledger where it finds one,
  and a ledger that can't be read isn't taken for an empty one. That a saved ledger reads back the
  same is only tested.

**Only sound work arrives, and nothing is written over (2, 4).**
- A parcel is counted as saved only after the step that puts it in place has renamed its copy to
  there, dropped it, found it gone, or found the old version under its name, as a swap leaves it.
  That step moves nothing until the copy has been read again and found to have the parcel's
  checksum, except to finish or undo an earlier run's swap. If it drops the copy because you have
  the same bytes, it has first checked your file, and synced it and the folders above it. Working
  out a file's checksum, and telling what an earlier run moved or swapped, are only tested.
- That step never writes a file, and only moves one by a swap, or by a call that refuses to replace
  one. The proof trusts those calls. On a disk that has neither such renames nor hard links, it
  looks first, and could replace a file that's made in that instant.
- No other step renames or swaps a file, and those that write or remove one are listed in
  src/main.stet. An arrival is only written to its own copy, and clearing away copies removes
  nothing outside their two folders. Where the other steps write, and that a file of yours that was
  swapped out isn't cleared away as a copy, are only tested.
- The program only chooses to replace a file with a version that was made from it, or from a version
  in its past that's on record with the same bytes. If both sides changed the file in different
  ways, it chooses to keep both, unless the arrival is outdated. A kept copy gets a name that was
  free on the disk, and that no file in the ledger has, even a deleted one. Finding the changes,
  telling a copy that was just taken from an edit, and carrying out the choice are only tested.

**A file that's being updated isn't missing (16).** The update only moves the old file away by
itself if the disk has refused to swap the two. What the file holds at each moment is only tested.

**A file's past says which version is newer, and no time does (5).**
- An edit is queued with all of that file's past, its deletion if it was put back, and the past of
  any conflicting copy whose bytes it has taken. When an arrival is "the same as yours", both pasts
  are kept. Any other arrival that goes in the shared folder brings its own past, in place of the
  one at its path. The ledger changes a past in no other way. Finding a file's conflicting copies,
  and that a parcel carries its past intact, are only tested.
- The ledger never forgets which versions an arrival was made from, wherever that went. The step
  that places an arrival files it as "older than yours" if it's told that it's one of those. That
  it's told, and that the newest in a folder is unpacked first, are only tested.
- The program never reads the date, and reads a clock only to limit its wait for a lock. It sees a
  file's details only in src/timeless.stet, whose answers are proved not to depend on the times. Its
  other file calls are listed in src/main.stet, and the proof trusts that none of those reveals a
  time.

**A school takes only what's addressed to it (7).**
- It takes in only parcels whose labels name it and that partner, and while it takes in a partner's
  mail, it removes nothing outside that pocket. That packing leaves the others' mail alone is only
  tested.

**Clearing up leaves the others' mail (15).** The step that clears away cut-off writes only removes
ordinary files with hidden names, in the subfolders for mail. That it finds every piece, and spares
other hidden files, is only tested.

**Each partner gets its turn to lead (8, 9),** however many there are.
- A partner's receipt with a new stamp always counts as a trip, unless that partner's receipt
  couldn't be read at the last visit. A folder that looks just as it was left never does. Nor does
  one in which the station's own visit, whole or cut off, changed only its own mail and the
  unstamped receipts. Reading the folder, and that a visit changes no more than that, are only
  tested.
- After a trip, the partner that led it moves to the back of that folder's line. Nobody is moved
  there at any other time. Visiting one folder doesn't change another's line, its route or the
  stamps that it's known by, unless it holds one of those stamps, as a copy does.
- So while the partners stay the same, and no exact copy is visited, each of N partners leads one of
  any N trips of that folder that have it on the route. While the route stays the same, N is the
  number on it. Without routes, the lead passes in the order added. That the stamps reach the
  folder, that a folder without any is guessed right, and that the lines and routes are still there
  at the next run are only tested.

**A folder keeps its route.** A route is accepted just if every name is a partner's, and has just
those partners. Unless it's given one, a folder that's known by a stamp keeps its route, and one
that's blank or has only other stamps has none.

**What travels when space is short (8, 10, 13).** Packing lines the parcels up, chooses from that
line, and writes what it chose. Each of these is proved about one step:
- The lead's oldest parcel is first in line, and no other ordinary parcel is ahead of an urgent one.
  Lining up loses no parcel. If none is urgent, the line is just the partners' turns.
- The lead's oldest is chosen if it fits all the room by itself. While half is left, the chosen
  parcels come to no more than half, or else to just the size of the lead's oldest.
- Each batch that's handed over to be written, urgent or not, is only for partners on the route, and
  comes to no more than `--space`.

What ends up in the folder is only tested. That includes:
- That the rest of the room is filled in the line's order, and that a parcel only stays behind if it
  doesn't fit. While half is left, one that fits can stay behind, even if it's urgent.
- That `--to` and `--space` reach these steps as you gave them, and that the route is turned into
  the right partners' names.
- Which parcels can travel, which are urgent, which is oldest, and the order of the turns.
- Measuring the parcels and the room, and deciding to leave half.
- Taking out the parcels that were packed earlier, and are now off the route or beyond the space.
- That urgency changes nothing when there's room for everything (12).

**The status changes nothing (11).** It opens and locks the home, and makes no other file call but
those that read. Its counts are only tested.

**Only a file that's changed or put back is queued (14).** The step that copies a file passes it
over just if it has its last known bytes, and the ledger doesn't have it as deleted. Finding that a
file has gone, and not merely that it can't be read, is only tested.

**A file that Linux says is open for writing isn't queued.** The step that copies a new or changed
file always asks first, and makes no copy if the answer is yes. If Linux can't tell, the file is
queued as it stands. The report's line, and that a writer that finishes during the visit is noticed,
are only tested.

**"Still to come" follows its rule.** Taking in a receipt changes the list just as is said above,
and leaves on it all that the receipt owes and that isn't saved. Only that and unpacking change the
list. That an arrival leaves it is only tested.

Checked on every run: the checksums of each parcel, receipt and ledger, and that a parcel names a
file inside the shared folder.

Only tested:
- That nothing arrives twice (3) or is lost through a kill, a power cut, a failing disk, a second
  visit or an edit at the same moment (src/faults.tests, src/updates.tests), and through real kills
  (test/kills.py).
- That everything arrives in the end (6). src/year.tests rehearses twelve school years of lost
  trips, old and damaged folders, wrong clocks, kills and conflicts.
- That a bad spot in the courier's folder holds up no other mail (src/bad_spots.tests), and that a
  nearly full home keeps trading (src/full_homes.tests).
- That people who never disagree get no conflict, and that a settled one stays settled
  (src/pasts.tests), even while the other side goes on editing (src/settling.tests).
- That a file that's put back travels (src/deletions.tests), and that any station frees the room of
  a cut-off write (src/pieces.tests).
- That wrong clocks and file times change no report and no file (src/timeless.tests).
- Rules 8 and 9 from end to end. src/fairness.tests draws mixed work for up to three schools, and
  src/districts.tests draws trips for up to eight, and runs a term for seventeen. src/turns.tests
  and src/sticks.tests cut visits off, and test/term.py runs the built program with up to six.
- Routes from end to end. src/districts.tests draws changing routes, and compares the leads with a
  plain model's. src/routes.tests cuts off visits that change one.
- Urgent work from end to end (src/urgent.tests). src/fairness.tests and src/homework.tests draw it
  too, to check that it shuts no school out, and keeps out no homework.
- That the status has the counts of a visit, even after a kill (src/status.tests).
- That homework gets past the lessons for closed schools (10, src/homework.tests).
- The wording of the report.

By hand, on a fast disk: a visit with 10,000 new files took 7 s, and one with a 5 GB file 24 s, each
in under 25 MB of memory. It has been tried on a simulated FAT disk, but not on a real stick.
