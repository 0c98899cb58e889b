# Coursework by Courier

`courier` carries lessons and homework between village schools and a district office, in a folder
that someone takes from one to the next, such as on a USB stick. It recovers from lost trips, old
copies of the folder and writes that were cut off.

Build it for Linux with `stet release -o out/courier`, and put out/ on your PATH.

## Using it
Each school or office is a *station*, with a home folder, a name and some partners. Its home has a
folder for each partner. Whatever is put or changed there travels to that partner.

```sh
courier init district office chaska pisac   # at the office: HOME NAME PARTNERS...
courier init school chaska office           # at a school
mkdir stick                                 # the courier's folder

echo "Add fractions" > district/chaska/lesson.txt
courier visit district stick

echo "1/2 + 1/4 = 3/4" > school/office/ana.txt
courier visit school stick
```
The last visit prints:
```text
== chaska and office ==
Arrived (1):
  #1 lesson.txt
Owed to office, until it confirms (1):
  #1 ana.txt (in the folder)
```
- `courier add district lares` adds a partner.
- `courier visit district stick --space 500M` packs no more than that. Use it at the office to keep
  room for homework from the first schools on the route.
- A visit exits with 0, with 1 if it met problems, or with 2 if it couldn't start. After any
  trouble, just visit again. The courier's folder never has the only copy of queued work, so it may
  be emptied or replaced.

**When both sides change a file,** each keeps its own, and gets the other's beside it, as in
`marks (from office, parcel 2).csv`. To settle it, one side moves the other's copy over its own.

**When a newer version arrives,** the old one moves to `earlier_versions/` in the home folder. The
program never deletes your files, so empty that when you like.

**When space is short,** receipts go first. Then partners take turns, each with its oldest parcel
first, and a parcel that doesn't fit lets smaller ones pass. A parcel that can't travel in this
folder anyway uses up none of its partner's turns. That's one that is larger than all the room, or
too large for the disk to hold as one file, or that can't be packed. It stays queued, and is
reported.

**The lead passes once for each trip.** The partner that has the first turn *leads*. A station's
first visit is led by its second partner, if it has two or more.
- The lead stays at a visit that finds the folder as this station's previous visit left it, with no
  partner having visited since. So visit as often as you like before the courier leaves. New work
  takes its place in line, and with the same work and room, the same parcels stay in the folder.
- At any other visit it passes to the next partner, in the order that they were added. That includes
  an empty or a different folder, and one that a partner has visited with nothing to take or to say.

A station goes by a random stamp that each visit leaves on its receipts, and by the names of its own
parcels. That has limits:
- A trip that reached no partner, or an exact copy of the folder, looks like no trip. So does a
  partner's visit that took nothing and couldn't write a receipt, or whose receipt can't be read.
- Other files, other stations' mail to each other and damage inside a parcel aren't signs of a trip.
- After a visit that was cut off, only a change in the others' receipts is a sign of one.
- If you alternate between two folders, the lead passes at every change.
- The first visit after an upgrade from a program without stamps always passes the lead. Partners
  may go on using that program, but it can't open a home that this one has written to.

## How it works
A parcel is one version of one file, with checksums and a list of the versions that it was made
from. That list is what makes it newer. At every visit, a station packs again all that's not yet
confirmed, and a receipt for all that it has ever saved. src/visit.stet has the steps of a visit,
src/bag.stet the folder's layout, src/survey.stet the signs of a trip, and src/unpacking.stet the
reason why a kill is safe.

## What's proved, and what's tested
Proved, for every input:
- A parcel leaves the ledger's queue only through a receipt that names it. A receipt names just the
  parcels that the ledger counts as saved, and the ledger never forgets one of those. Saving
  and reading ledgers and receipts is only tested.
- A parcel is counted as saved only after the step that puts it in place has succeeded. That step
  renames nothing until the copy has passed its check, and never writes or renames over a file. That
  the check finds damage is only tested.
- The program only chooses to replace a file with a version that was made from it. If both sides
  changed the file in different ways, it chooses to keep both. Finding the changes and carrying out
  the choice are only tested.
- The program never reads the date. That it ignores file times is only tested.
- The parcels that are chosen fit in the room, and one is passed over only if it doesn't fit beside
  those ahead of it. The lead's oldest parcel ranks ahead of all others. Measuring the room, leaving
  out the parcels that can't travel and sorting the line are only tested.
- A station that knows which stamps it left in the folder takes any new one for a trip, and it never
  takes a folder that looks just the same for one. Reading the folder, saving what was seen and
  passing the lead are only tested.

Checked on every run: the checksums of each parcel, receipt and ledger, and that a parcel is for
this station and names a file inside the shared folder.

Only tested:
- That nothing is lost or arrives twice through a kill, a power cut, a failing disk, a second visit
  or an edit at the same moment (src/faults.tests), and through real kills (test/kills.py).
- That everything arrives in the end. src/year.tests rehearses twelve school years of lost trips,
  old and damaged folders, wrong clocks, kills and conflicts.
- That with N partners and the same room, each one's oldest parcel that fits arrives within N good
  trips, and that visiting again costs no school its turn. src/fairness.tests draws histories for up
  to three schools, src/turns.tests cuts visits off, and test/term.py runs the built program.
- That schools leave each other's parcels alone, and the wording of the report.

By hand, on a fast disk: a visit with 10,000 new files took 7 s, and one with a 5 GB file 24 s, each
in under 25 MB of memory. It hasn't been tried on a real FAT stick.
