# Reviews

## 9 January 2027, at 295c64b

One bug was found, and it takes full storage and two tabs. No proved rule failed.

### What was tried

All of it was on the built site, in Chromium.

- About 10,000 random answers, with the date moving forward and back, on four sets of tables at phone
  widths. Each verdict, example, "…", drill, recall and saved record matched a separate model.
- Five time zones and locales, a tab left open overnight, and two tabs on one recall or one noun.
- Saved tables, progress and files that were cut short, empty or doubled, and full storage.
- Saving a file, replacing the tables and getting them back. Renaming a noun and renaming it back,
  odd text in frames, good and bad pastes, repeated Escapes and double clicks.
- Editing 500 nouns and 100 frames, where the slowest step took 0.55 s.

### Bug: after one failed save, a tab goes on dealing what another tab withdraws

**Input.** The tables have *ikhadi*, *iphasela*, *isicelo*, *isiguli* and *ucingo*, all approved and
ticked for "[noun] [possessive]kho [subject]fikile." Tabs A and B are open on Tables.

1. Fill the site's storage, as with a large value under another key.
2. In A, withdraw *ucingo*. It says that the change couldn't be saved.
3. Free the storage. In B, withdraw *ikhadi*, which is saved.
4. In A, open Practice and press "Another sentence" a few times.

**The right answer.** *Ikhadi* isn't dealt. The spec combines only approved nouns, and README.md says
that an exercise goes when approval is withdrawn, "even in a tab that has missed another's save".

**What it did.** A dealt *ikhadi*, and "sa" and "si" saved a mistake about it. Its Tables still showed
*ikhadi* as approved. Its alert spoke only of its own unsaved changes, and not of missing B's. A's
next two changes weren't saved either, though there was room. The alert stayed up for those.

### For the owner to decide

Each of these was seen, and none breaks a written rule.

1. **Should other exercises keep a due noun's class secret, as an example does?** A recall can be
   passed just after its answer was on the screen:
   - A swap may start from a due noun. With *ikhadi*, *isiguli* and *umphathi* in the tables and the
     first two due, *ikhadi*'s recall began with "Isiguli sakho sifikile" in 16 of 30 tries.
   - With *iphasela* due, *ikhadi*'s drill said "Ikhadi is in class 5. So is iphasela." Leaving the
     drill brought *iphasela*'s recall, which passed.
   - With *isicelo* due, a form's drill showed it under "This noun is in class 7."
2. **Should a form that's due be hidden everywhere?** With the class 7 subject form due, an example
   showed "Isicelo sakho sifikile", and the next recall asked for the "si" of that very sentence. With
   class 5's possessive due, an answered fill-in had "Ikhadi …kho lifikile" above the legend's "ikhadi
   lakho lifikile". The chart under Progress shows a due form too, even while its recall is waiting.
3. **Should yesterday's exercise give way to today's recall?** A tab was left overnight on a round's
   sentence for *ikhadi*. Progress said "1 recall is due", but Practice still had that sentence.
   Answering it showed "Ikhadi is in class 5", and *ikhadi*'s recall came next and passed.
4. **Should both questions about a class have the same heading?** README.md says that after shared
   forms the page doesn't say that they were right. But in *umphathi*'s recall, "wa" and "u" got "One
   more question", and "wa" and "li" got "Something doesn't agree". A reload then gives another try.
5. **Should more mistakes about a noun get an example?** On the starter, "ya", "i" and "yi" for
   *ucingo* in the "is blocked" frame got none, since class 9 has nouns there and class 4 doesn't.
   That's so for 15 of the starter's 122 pairs of a frame and a class that's in it. Naming a wrong
   class after a recall's shared forms gets none either, since its heading is "Not that class".
6. **Should a recall wait for a date that was wrong?** After a mistake with the clock a year ahead,
   and the clock put right, its recall was still a year away.
7. **Should damaged progress pause practice, as damaged tables do?** It starts again, with an alert
   that goes at the next answer. The old text stays in storage, but the page can't bring it back.

### Small things

- A frame that differs from another by just a doubled space is saved as a second frame.
- At 320 pixels wide, the chip for *imininingwane* runs off its card. At 360 it fits.
- The address /index.html shows "There's nothing at this address."
