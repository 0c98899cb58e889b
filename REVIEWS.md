# Reviews
Mended since: bugs 1, 5, 6 and 9, and the gap about a file that's put back. Bugs 2, 3, 4, 7 and 8
are open.

## 2027-01-07, of 5d79042

**What I tried,** all with the built program: odd names and options, links, a home and a stick
inside a shared folder, a full or closed output, six visits at once, 400 versions of one file, and
backlogs of up to 40,000 files. I also ran 1,500 random histories of edits, conflicts, old and
cut-short folders, kills, routes and `--space`. In those no file was lost, no parcel was off the
route or beyond `--space`, and the status had a visit's counts.

There was no real stick. A "stick of" some size below is a folder for which a tracer reported that
size, in 4 KiB blocks, and failed any write beyond it. Bug 3 shows without the tracer too.

### Bugs, worst first

**1. After a conflict, an outdated version takes the file's own name, with no warning.**
```sh
courier init d office chaska; courier init s chaska office; mkdir stick
echo v0 > d/chaska/plan.txt; courier visit d stick; courier visit s stick
echo mine > s/office/plan.txt
head -c 5000 /dev/zero > d/chaska/plan.txt; courier visit d stick --space 1K  # #2 stays behind
echo corrected > d/chaska/plan.txt; courier visit d stick --space 1K          # #3 travels
courier visit s stick   # #3 arrives as "plan (from office, parcel 3).txt"
rm s/office/plan.txt    # the teacher drops her own, and keeps the office's
courier visit d stick; courier visit s stick
```
- Right: #2 goes to `earlier_versions/`. NOTES.md says that a version "that arrives after a newer
  one goes straight" there, and #3 was made from #2.
- Seen: the report has a plain `#2 plan.txt` under "Arrived", and `s/office/plan.txt` holds the
  version that the office had already corrected. Both sides then say "Nothing is owed", so it stays.
- The same happens if the newer version went to the top because a file was in its subfolder's place,
  and that file is then removed.

**2. A closed school shuts out all the homework of a school that owes very many files.**
- Input: an office with chaska and pisac, and a stick of 256 MiB. Pisac is never reached, and has
  150 lessons of 2 MB and 100 of 30 KB queued. Chaska has none. It owes 15,000 files of a few bytes,
  named like `tareas de matematicas 2026/alumno numero 07/ejercicio 123.txt`. Visit the office and
  chaska in turn, with no options.
- Right: the homework arrives in a few trips (rules 6 and 10). It takes about 60 MB in blocks, which
  fits easily in half. With 3,000 such files, the office has them all after two round trips.
- Seen: none arrived in four trips, which were all alike. Chaska reports `Couldn't pack the receipt
  for office: … the disk is full`, and packs nothing. The office says "Nothing is owed" for chaska,
  and fills the stick for pisac again. Given room, that receipt is 1.3 MB.

**3. A long backlog and a nearly full stick make a visit take minutes.**
- Input: one partner, and 20,000 files of 20,000 bytes that are already queued. Visit a stick of
  2,896,866 bytes, which is 2 MiB more than the receipt.
- Right: about a second. On a large disk, with `--space 2M`, it takes 0.9 s and packs 103.
- Seen: 61 s of the program's own CPU time, to pack 93 files. It's 7 s for 10,000 files, and 142 s
  for 40,000. The files stay queued, so the next visit has nearly as many.
- Without the tracer: make `stick/to-chaska/from-office` unwritable, by `chattr +i`. A visit with
  those 20,000 files takes 1.4 s to report that, but 64 s with `--space 30K`.

**4. While half is left, an urgent parcel that fits stays behind, and ordinary ones travel.**
- Input: an office with chaska and pisac, and a stick of 1 MiB. Pisac has homework still to come,
  from a visit with `--space 0`. For chaska there are `urgent/a001` to `urgent/a100` (4 bytes each),
  `urgent/book` (450,000 bytes), `urgent/exam` (40,000), and `week1` to `week3` (3,000 each). Visit
  the office with no options.
- Right: the book stays, and the exam travels. The ticket and README.md say that an urgent parcel
  that doesn't fit lets smaller ones pass. Without the book, the exam and all three lessons go.
- Seen: the three lessons are in the folder. The book and the exam are both "left behind: no room".

### Known gaps that could hurt, for the owner to decide
README.md or NOTES.md names or implies each of these. I saw each happen.
- **An exam can still wait for the backlog.** Behind ten lessons of 1,000 bytes, with room for one,
  it came on trip 11. With room for two, an exam of 2,000 bytes came on trip 6, as in the ticket's
  complaint. That was with a single partner, so there was no other school to shut out.
- **So can one that's larger than half the stick,** while a closed school has work still to come. An
  exam of 600 KB behind ten lessons of 200 KB came on trip 6, on a stick of 1 MiB.
- **A corrected exam waits behind its own wrong version.** With room for one of them, the school got
  the wrong one, and only saw the same name under "Still to come".
- **Nothing that's queued can be taken back.** An answer key that was deleted before the courier
  left still arrived, though the office visited the stick again first.
- **A damaged queued copy is owed for good, once its file has been edited.** Every visit then exits
  with 1, and the partner always lists it as still to come, though the newer version has arrived.
- **A school that's restored from a backup silently lacks what it had confirmed since.** Both sides
  say "Nothing is owed".
- **Clearing `incoming` in `.courier` after a kill confirms files that never arrived.** Of 500, the
  school had one, and both reports counted all 500 as saved.
- **Emptying sticks loses turns and routes.** With two that were emptied weekly, and room for one
  lesson, neither school got any in six weeks. An emptied stick goes to all partners again, and the
  only sign is that the report has no line for the route.
- **After a fresh start, the old parcels stay in the stick,** even an urgent one that's off the
  route and beyond `--space`. The report lists that file as left behind.
- **Crossed edits swap two files,** and both reports call it an update.
- **A file that its writer closed half done** travels as it stands.

Not counted, since no real user has it: one file that's 1,500 folders deep took 8 minutes to unpack.
At 300 deep, it took under a second.

## 2027-01-07, second review, of 1f410ad

The code is the same as above, so those four bugs still stand. These are new.

**What I tried,** all with the built program: conflicts and routes that go on for a term, and sticks
and homes that stay full. These found no other bug:
- 5,724 runs of one busy visit, with a kill, a disk error or lasting errors at each file call.
- 400 histories that mixed five older programs with this one, and upgraded them on the way.
- 300 histories beside the program from before urgent work. Rule 12 held for every report.
- 8,000 histories of editing, undoing, deleting and settling one file. The two ends only differed
  without warning where both had edited it and then deleted it, and each got the other's back.
- Read-only and unreadable files, sticks and homes, and 30,000 updates or conflicts at once (11 s).

There was no real stick. As above, a tracer gave a "stick of" or a "disk of" some size its limit.

### Bugs, worst first

**5. A conflict can't be settled while the other side goes on editing the file.**
```sh
courier init d office chaska; courier init s chaska office; mkdir stick
echo mine > s/office/plan.txt                     # the teacher's only edit
for week in $(seq 12); do
  echo "week $week" > d/chaska/plan.txt
  courier visit d stick; courier visit s stick
  mv s/office/plan\ \(from* s/office/plan.txt     # she settles it, as README.md says to
done
```
- Right: one conflict, and then updates. NOTES.md says that once a visit finds the copy's bytes in
  the file, "later edits are then updates in whatever order they arrive". Her file holds just the
  version that the office's next one was made from.
- Seen: `YOU BOTH CHANGED IT` at both ends in every week from the second to the twelfth. No lesson
  ever updates her file, and the office gets ten of its own old lessons back as chaska's changes.
- It's the same if she visits again right after the `mv`. It ended once the office left the file
  alone for a whole round trip.

**6. A write that was cut off at one school fills the stick for the others, unseen.**
- Input: an office with chaska and pisac, and a stick of 64 MiB. Pisac's visit is killed 58 MB into
  packing a 62 MB video, as if the stick were snatched, and pisac isn't reached again. Chaska has
  10 MB of homework, and a 10 MB lesson is queued for it. Visit the office and chaska in turn.
- Right: both arrive, since they fit easily in half (rules 6 and 10). SPEC.md asks for recovery from
  just this. The piece is mail for the office, and is of no use to anyone.
- Seen: neither arrived in twelve trips, nor in six with `--to chaska`. Every visit said "no room"
  and exited with 0. The 58 MB stayed in a hidden file in `to-office/from-pisac/`, which no report
  names. Once I removed it by hand, both arrived in one round trip.

**7. A school that the courier passes on the way up and on the way down can send nothing, for good.**
```sh
courier init d office chaska pisac; courier init p pisac office chaska; mkdir stick
courier init c chaska pisac office
head -c 300000 /dev/zero | tee c/office/homework > c/pisac/play
for trip in $(seq 12); do
  courier visit d stick; courier visit c stick --space 500K
  courier visit p stick; courier visit c stick --space 500K
done
```
- Right: both arrive within two trips (rules 6 and 8). Each fits by itself, and every trip reaches
  every station with the same folder.
- Seen: neither arrived in twelve. Chaska packs the homework on the way to pisac, and swaps it for
  the play on the way to the office. Each leaves the stick before it gets there, and all exit with 0.
- It's the same without `--space`, for two files of 600 KB on a stick of 1 MiB. Both arrive if
  chaska's `init` names `office` first, or if it gives `--to` at each pass. README.md's limits on
  leads don't name this.

**8. One parcel that the school can't unpack holds up the rest, even an exam.**
- Input: one school, whose home is on a disk of 40 MB, and a stick of 64 MiB. The office queues a
  film of 60 MB, and then `lesson` and `urgent/exam`, of 8 MB each. Visit both in turn.
- Right: the film waits, and the other two arrive in a few trips. They fit in the folder and in the
  home (rule 6).
- Seen: nothing arrived in six trips. The school reports its full disk for the film. The office
  exits with 0, and sends the film alone each time. In a like run, `--space 20M` got the exam there.

**9. A line that's added to a file while it's being updated becomes the whole file.**
- Input: the school has `marks.csv` with 30 lines, and an update to it is in the stick. Kill its
  visit at the second rename, by `strace -f -e inject=renameat2:signal=KILL:when=2`. Then
  `echo "new pupil" >> s/office/marks.csv`, and visit again.
- Right: her file has its old lines and the new one. NOTES.md says that a file that's edited during
  the visit isn't replaced.
- Seen: `marks.csv` has one line, and is queued for the office, while the report says "yours is
  untouched". Her 30 lines are in `earlier_versions/`, which no report says, so no bytes are lost.
- It needs no kill. With a 3 MB file, it happened to 24 of 311 appends that were made at a random
  moment in a visit's first 40 ms. None of 589 saves of the whole file came to harm.

### More known gaps that could hurt, for the owner to decide
README.md or NOTES.md names or implies each of these. I saw each happen.
- **A school's urgent work waits for the backlog of a school that's earlier on the route.** On a
  stick of 16 MiB, pisac's `urgent/roof.jpg` of 3 MB came on trip 12, behind chaska's 80 photos of
  2 MB. No station leaves room for another's mail.
- **A file that's put back with the same name and bytes doesn't travel.** Both sides had cleared
  away `attendance.txt`, and a visit had seen that. The next week's also said "all present". It
  never arrived, and both sides said "Nothing is owed".
- **Taking the other's copy and editing it before the next visit settles nothing.** Each later edit
  is another conflict. README.md doesn't say to visit in between.
- **A folder that takes the name of a deleted file never arrives as a folder.** `tareas/ana/1.txt`
  and `tareas/luis/1.txt` came as `1 (from chaska, parcel 2).txt` and `… parcel 3).txt` at the top,
  each with "YOU BOTH CHANGED IT".
- **An office between two schools needs `--to`.** With trips to each in turn, and room for one
  lesson, neither had any after twelve rounds.
