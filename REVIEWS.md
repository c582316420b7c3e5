# Reviews

## 9 January 2027, at 295c64b

One bug was found, and it takes full storage and two tabs. No proved rule failed.

### What was tried

All of it was on the built site, in Chromium.

- About 10,000 random answers, with the date moving forward and back, on four sets of tables at phone
  widths. Each verdict, example, "…", drill, recall and saved record matched a separate model.
- Five time zones and locales, a tab left open overnight, and two tabs on one recall or one noun.
- Saved tables, progress and files that were cut short, empty or doubled, and full storage.
- Saving a file, replacing the tables and getting them back. Renaming a noun and renaming it back,
  odd text in frames, good and bad pastes, repeated Escapes and double clicks.
- Editing 500 nouns and 100 frames, where the slowest step took 0.55 s.

### Bug: after one failed save, a tab goes on dealing what another tab withdraws

**Input.** The tables have *ikhadi*, *iphasela*, *isicelo*, *isiguli* and *ucingo*, all approved and
ticked for "[noun] [possessive]kho [subject]fikile." Tabs A and B are open on Tables.

1. Fill the site's storage, as with a large value under another key.
2. In A, withdraw *ucingo*. It says that the change couldn't be saved.
3. Free the storage. In B, withdraw *ikhadi*, which is saved.
4. In A, open Practice and press "Another sentence" a few times.

**The right answer.** *Ikhadi* isn't dealt. The spec combines only approved nouns, and README.md says
that an exercise goes when approval is withdrawn, "even in a tab that has missed another's save".

**What it did.** A dealt *ikhadi*, and "sa" and "si" saved a mistake about it. Its Tables still showed
*ikhadi* as approved. Its alert spoke only of its own unsaved changes, and not of missing B's. A's
next two changes weren't saved either, though there was room. The alert stayed up for those.

### For the owner to decide

Each of these was seen, and none breaks a written rule.

1. **Should other exercises keep a due noun's class secret, as an example does?** A recall can be
   passed just after its answer was on the screen:
   - A swap may start from a due noun. With *ikhadi*, *isiguli* and *umphathi* in the tables and the
     first two due, *ikhadi*'s recall began with "Isiguli sakho sifikile" in 16 of 30 tries.
   - With *iphasela* due, *ikhadi*'s drill said "Ikhadi is in class 5. So is iphasela." Leaving the
     drill brought *iphasela*'s recall, which passed.
   - With *isicelo* due, a form's drill showed it under "This noun is in class 7."
2. **Should a form that's due be hidden everywhere?** With the class 7 subject form due, an example
   showed "Isicelo sakho sifikile", and the next recall asked for the "si" of that very sentence. With
   class 5's possessive due, an answered fill-in had "Ikhadi …kho lifikile" above the legend's "ikhadi
   lakho lifikile". The chart under Progress shows a due form too, even while its recall is waiting.
3. **Should yesterday's exercise give way to today's recall?** A tab was left overnight on a round's
   sentence for *ikhadi*. Progress said "1 recall is due", but Practice still had that sentence.
   Answering it showed "Ikhadi is in class 5", and *ikhadi*'s recall came next and passed.
4. **Should both questions about a class have the same heading?** README.md says that after shared
   forms the page doesn't say that they were right. But in *umphathi*'s recall, "wa" and "u" got "One
   more question", and "wa" and "li" got "Something doesn't agree". A reload then gives another try.
5. **Should more mistakes about a noun get an example?** On the starter, "ya", "i" and "yi" for
   *ucingo* in the "is blocked" frame got none, since class 9 has nouns there and class 4 doesn't.
   That's so for 15 of the starter's 122 pairs of a frame and a class that's in it. Naming a wrong
   class after a recall's shared forms gets none either, since its heading is "Not that class".
6. **Should a recall wait for a date that was wrong?** After a mistake with the clock a year ahead,
   and the clock put right, its recall was still a year away.
7. **Should damaged progress pause practice, as damaged tables do?** It starts again, with an alert
   that goes at the next answer. The old text stays in storage, but the page can't bring it back.

### Small things

- A frame that differs from another by just a doubled space is saved as a second frame.
- At 320 pixels wide, the chip for *imininingwane* runs off its card. At 360 it fits.
- The address /index.html shows "There's nothing at this address."

## 9 January 2027, a second review, at ad39f65

One bug was found. Like the first review's, it takes full storage and two tabs, but it's about the
learner's progress, and it loses answers. No proved rule failed, and the first bug is still there to
be fixed, since the code hasn't changed.

### What was tried

All of it was on the built site, in Chromium, and most of it where the first review didn't look.

- About 14,000 random steps in two tabs, with the teacher editing while an agent practiced and the
  days went by. They had 1,866 answers and 468 saved forms. Each save kept just what its form showed,
  no unapproved sentence was seen, and nothing stopped with an error.
- Progress that couldn't be saved, and a browser that blocks storage altogether.
- The keyboard alone, held keys, a burst of typing on a slow processor, taps, double taps and a phone
  keyboard's composed text. Whole words, capitals and hyphens in every starter frame.
- Back and reload during a form, a question and a cell's edit. Coming back to a cached page after a
  noun was withdrawn. Odd addresses, unknown time zones, and long words at 320 to 390 pixels.
- Files with a byte order mark, other encodings, missing or extra fields, and ticks for no noun.
  Quotes and markup in a noun, through a saved file. Copying, pasting and clearing cells.
- A year's record on 500 nouns and 100 frames, where the slowest step took 0.15 s. With 2,000 nouns
  it took 0.96 s.

### Bug: after one failed save of progress, a tab loses later answers and passes a missed recall

The tables are those of the first review's bug. In both inputs, tabs A and B are on Practice, and the
site's storage has been filled, as with a large value under another key. Use "Another sentence" to
reach each noun in a round.

**Input 1.** There's no record yet.

1. In A, answer "la" and "li" for *ikhadi*. It says "Your changes couldn't be saved on this device."
   Press Dismiss.
2. Free the storage. In B, answer one sentence, which is saved, and close B.
3. In A, answer "la" and "li" for *isicelo*, *isiguli* and *ucingo*, leaving each drill.
4. Look at Progress in A, and reload.

**The right answer.** The three mistakes are kept, since there's room, as they are if B answers
nothing. Failing that, the page says that it still isn't saving.

**What it did.** No notice showed after step 1. Progress listed the three nouns and their recalls,
under "It's kept in this browser." After the reload it had just B's sentence, and no mistakes.

**Input 2.** *Isicelo*'s first recall is overdue, and *ikhadi*'s third is due today.

1. In A, pass *isicelo*'s recall, which can't be saved. Stay on its verdict.
2. Free the storage. In B, pass *isicelo*'s recall, and fail *ikhadi*'s with "sa" and "si".
3. In A, press Next, and answer "la" and "li".

**The right answer.** *Ikhadi* has no recall until tomorrow. By README.md's rule 5, none passes on a
day when she has missed that weakness "in any tab".

**What it did.** A dealt "Recall 3 of 3", and then said "3 of 3 passed · learned". Storage kept B's
0 of 3.

### For the owner to decide

Each of these was seen, and none breaks a written rule.

1. **Should a paste go by its class numbers?** Whole rows for classes 1, 2, 5, 6, 7 and 8, each with
   its number, were pasted at the first cell. The last four overwrote classes 3 to 6, with "Changed
   32 cells. 6 cells can't be edited." The right "Ikhadi lakho lifikile" was then a mistake that
   followed class 3. Ctrl+Z doesn't undo it, and restoring the starter would take her nouns too.
2. **Should correcting a linking form reset its record?** With class 7's possessive mistyped as "se",
   an agent's "sa" was a mistake. Once the cell was put right, the mistake, its drill and its recall
   stayed. And a learned form stayed learned after its spelling was changed.
3. **Should respelling a noun warn that its history goes?** Changing *ikhadi* to *Ikhadi* took its
   mistake and its recall off Progress, and said only "Saved". The two count as one noun when she
   adds one.
4. **Should "Save over it" bring back a spelling that another tab corrected?** One tab changed
   *ikadi* to *ikhadi* while another had its form open. Saving over that left both approved and
   ticked. README.md says so, but the question says that saving "replaces" the other change.

### Small things

- At 360 pixels wide, "Look up the forms" shows no form until it's scrolled sideways, and nothing
  shows that it can be.
- A cell that's being typed in is dropped without a word by Back or a reload. So is one that can't
  be saved, such as "Se", when she goes to Practice.
- A no-break space between two of a frame's words with holes, as pasted text can have, is refused
  with "should have just one [ and then one ]".
- A file in UTF-16 or Windows-1252 is refused as "empty".
