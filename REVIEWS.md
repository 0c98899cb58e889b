# Reviews

## 2027-01-07, of 5d79042

**What I tried,** all with the built program: odd names and options, links, a home and a stick
inside a shared folder, a full or closed output, six visits at once, 400 versions of one file, and
backlogs of up to 40,000 files. I also ran 1,500 random histories of edits, conflicts, old and
cut-short folders, kills, routes and `--space`. In those no file was lost, no parcel was off the
route or beyond `--space`, and the status had a visit's counts.

There was no real stick. A "stick of" some size below is a folder for which a tracer reported that
size, in 4 KiB blocks, and failed any write beyond it. Bug 3 shows without the tracer too.

### Bugs, worst first

**1. After a conflict, an outdated version takes the file's own name, with no warning.**
```sh
courier init d office chaska; courier init s chaska office; mkdir stick
echo v0 > d/chaska/plan.txt; courier visit d stick; courier visit s stick
echo mine > s/office/plan.txt
head -c 5000 /dev/zero > d/chaska/plan.txt; courier visit d stick --space 1K  # #2 stays behind
echo corrected > d/chaska/plan.txt; courier visit d stick --space 1K          # #3 travels
courier visit s stick   # #3 arrives as "plan (from office, parcel 3).txt"
rm s/office/plan.txt    # the teacher drops her own, and keeps the office's
courier visit d stick; courier visit s stick
```
- Right: #2 goes to `earlier_versions/`. NOTES.md says that a version "that arrives after a newer
  one goes straight" there, and #3 was made from #2.
- Seen: the report has a plain `#2 plan.txt` under "Arrived", and `s/office/plan.txt` holds the
  version that the office had already corrected. Both sides then say "Nothing is owed", so it stays.
- The same happens if the newer version went to the top because a file was in its subfolder's place,
  and that file is then removed.

**2. A closed school shuts out all the homework of a school that owes very many files.**
- Input: an office with chaska and pisac, and a stick of 256 MiB. Pisac is never reached, and has
  150 lessons of 2 MB and 100 of 30 KB queued. Chaska has none. It owes 15,000 files of a few bytes,
  named like `tareas de matematicas 2026/alumno numero 07/ejercicio 123.txt`. Visit the office and
  chaska in turn, with no options.
- Right: the homework arrives in a few trips (rules 6 and 10). It takes about 60 MB in blocks, which
  fits easily in half. With 3,000 such files, the office has them all after two round trips.
- Seen: none arrived in four trips, which were all alike. Chaska reports `Couldn't pack the receipt
  for office: … the disk is full`, and packs nothing. The office says "Nothing is owed" for chaska,
  and fills the stick for pisac again. Given room, that receipt is 1.3 MB.

**3. A long backlog and a nearly full stick make a visit take minutes.**
- Input: one partner, and 20,000 files of 20,000 bytes that are already queued. Visit a stick of
  2,896,866 bytes, which is 2 MiB more than the receipt.
- Right: about a second. On a large disk, with `--space 2M`, it takes 0.9 s and packs 103.
- Seen: 61 s of the program's own CPU time, to pack 93 files. It's 7 s for 10,000 files, and 142 s
  for 40,000. The files stay queued, so the next visit has nearly as many.
- Without the tracer: make `stick/to-chaska/from-office` unwritable, by `chattr +i`. A visit with
  those 20,000 files takes 1.4 s to report that, but 64 s with `--space 30K`.

**4. While half is left, an urgent parcel that fits stays behind, and ordinary ones travel.**
- Input: an office with chaska and pisac, and a stick of 1 MiB. Pisac has homework still to come,
  from a visit with `--space 0`. For chaska there are `urgent/a001` to `urgent/a100` (4 bytes each),
  `urgent/book` (450,000 bytes), `urgent/exam` (40,000), and `week1` to `week3` (3,000 each). Visit
  the office with no options.
- Right: the book stays, and the exam travels. The ticket and README.md say that an urgent parcel
  that doesn't fit lets smaller ones pass. Without the book, the exam and all three lessons go.
- Seen: the three lessons are in the folder. The book and the exam are both "left behind: no room".

### Known gaps that could hurt, for the owner to decide
README.md or NOTES.md names or implies each of these. I saw each happen.
- **An exam can still wait for the backlog.** Behind ten lessons of 1,000 bytes, with room for one,
  it came on trip 11. With room for two, an exam of 2,000 bytes came on trip 6, as in the ticket's
  complaint. That was with a single partner, so there was no other school to shut out.
- **So can one that's larger than half the stick,** while a closed school has work still to come. An
  exam of 600 KB behind ten lessons of 200 KB came on trip 6, on a stick of 1 MiB.
- **A corrected exam waits behind its own wrong version.** With room for one of them, the school got
  the wrong one, and only saw the same name under "Still to come".
- **Nothing that's queued can be taken back.** An answer key that was deleted before the courier
  left still arrived, though the office visited the stick again first.
- **A damaged queued copy is owed for good, once its file has been edited.** Every visit then exits
  with 1, and the partner always lists it as still to come, though the newer version has arrived.
- **A school that's restored from a backup silently lacks what it had confirmed since.** Both sides
  say "Nothing is owed".
- **Clearing `incoming` in `.courier` after a kill confirms files that never arrived.** Of 500, the
  school had one, and both reports counted all 500 as saved.
- **Emptying sticks loses turns and routes.** With two that were emptied weekly, and room for one
  lesson, neither school got any in six weeks. An emptied stick goes to all partners again, and the
  only sign is that the report has no line for the route.
- **After a fresh start, the old parcels stay in the stick,** even an urgent one that's off the
  route and beyond `--space`. The report lists that file as left behind.
- **Crossed edits swap two files,** and both reports call it an update.
- **A file that its writer closed half done** travels as it stands.

Not counted, since no real user has it: one file that's 1,500 folders deep took 8 minutes to unpack.
At 300 deep, it took under a second.
