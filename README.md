# Zulu Agreement Chains

A drill for helpline agents who are learning Zulu. It swaps the noun in a short service phrase, and
you repair every word that depends on it. Then it works out whether you put the noun in the wrong
class or misremembered one linking form, and drills just that.

It's a web page with no server, written in Stet, and it keeps everything in your browser. Stet's
pages are experimental, and this one has been tried only in Chromium.

**A fluent speaker hasn't checked the starter tables.** Their nouns and frames come approved so that
the page works at once, but a teacher should read them before anyone learns from them.

## Using it

    stet run --watch    # serves it at http://127.0.0.1:8080, and needs Node 22.15 or later
    stet release        # writes the site to site/dist, to serve at the top of a site

- **Practice.** Type over each box and press Enter. A round is ten sentences. A mistake starts a
  drill, which ends after three right answers in a row, or when you leave it. About one sentence in
  three goes back to a weakness that's still open. Recalls that are due come after any drill, and
  before the round. "Later" puts them off until the next round or the next day.
- **Progress** lists the nouns and forms that you've missed, as open, mended or learned, with their
  recalls, and the classes that you use by mistake. What's learned is folded away, and leaves the
  chart's marks and that last list until it's missed again.
- **Tables** is for the teacher: nouns, sentence frames and linking forms. She ticks each sentence
  that a noun and a frame may make, and saves her tables to a file for the agents to open.

## Its rules

1. **A sentence that agrees throughout with the wrong class is one mistake about the noun.**
2. **A form that several classes share is never evidence for just one.** *Ikhadi wakho ufikile*
   follows "class 1 or 3". Right answers that are shared don't show that you know the noun either,
   so when a mixed sentence leaves its class in doubt, the page asks which you meant.
3. **Only approved nouns and frames are combined,** and only in pairs that the teacher has ticked.
   The editor previews the other pairs, so that she can judge them.
4. **Nothing stands in for saved tables that can't be read.** No sentence is dealt or shown, and no
   answer is counted, in any tab. Progress shows just the totals, and your mistakes, round and drill
   are kept. Only confirming "Open a file" or "Restore the starter" replaces those tables.
5. **A weakness is learned only by three recalls passed since its last mistake, each when due.**
   None passes on a day when you've already missed, drilled or recalled that weakness, in any tab.
6. **Forms that another class shares never pass a noun's recall by themselves.** The page asks for
   the noun's class, and counts nothing until you name it.
7. **A recall shows only what the tables approve.** One that they can't supply isn't dealt or
   counted as due, and keeps its place until they can.
8. **A fill-in never fills in another form whose recall is due.** In a recall or a drill, it shows
   "…" there, even after you answer.
9. **An example changes nothing** in your record, your round or your recalls, and none shows while
   the page is still asking for a noun's class.
10. **No answer or change to the tables goes unsaved without the page saying so.** A tab keeps what
    it couldn't save, under an alert on every screen that can't be dismissed, and saves it with its
    next change of either kind, if there's room.
11. **A failed save never lets a tab deal what another has withdrawn, or pass a recall that another
    has missed that day.** Once another tab has saved progress, or tables, what's saved wins. This
    tab drops its unsaved changes of that kind, says so until you dismiss that, and carries on.
12. **A pasted row that names its class never changes another class.** If a paste covers the Class
    column, each entry there has to name the row that it lands on, as "5", "C5" or "Class 5".
    Otherwise all of it is refused, and the first that doesn't is named.
13. **A noun whose recall is due is kept out of other exercises,** even after "Later". It's never
    among a drill's choices, and if too few nouns are left, you name the class. A swap starts from
    it only if no noun that isn't due would do in that frame. A fill-in uses it only if that form
    has no sentence with a noun that isn't due.

### Examples

- Under "One mistake, about the noun", and no other verdict, the page shows the sentence that you've
  just repaired with a noun of the class that you followed, or named when asked: "Compare class 7:
  **Isicelo sa**kho **si**fikile. Your request has arrived." It's the same in a round, a drill and a
  recall, and goes with the next exercise.
- The noun is approved and ticked for that frame, by rule 3, and is never one whose recall is due,
  even after "Later". Of the rest, it's one that you've never missed if there is one, and then the
  earliest in the tables. If no noun will do, there's no example.
- If your forms fit several classes, as in "class 1 or 3", each gets an example. If one of them has
  no noun that will do, none does, since by rule 2 the page mustn't pick one out.

### Recalls

- The first is due the day after your last mistake, the second 3 days after you pass the first, and
  the third 7 days after you pass the second. Passing the first mends the weakness, as its drill
  does, and passing the third makes it learned. Any mistake about it reopens it, with none passed.
- Answering a step of its drill puts a due recall off to the next day. A drill never advances or
  undoes recalls.
- Days are the browser's calendar dates, taken when you answer. If the clock goes back, recalls
  wait. Weaknesses that were saved before there were recalls are due at once.
- Nouns come first and then forms, each with the longest overdue first. They add no beads or totals,
  and there's nothing to look up until you've answered.
- A form's recall is one fill-in. A noun's is one sentence to repair, or naming its class if there's
  no swap. The noun passes if only your forms are blamed. Mistakes count and start drills as usual.

### Proved

These hold for any tables and any answers, unless the page stops with an error. The proofs cover the
rules in site/src/rules/, and not the screens. That a screen uses the right rule, gives it the right
noun, answers and date and the latest tables, and then shows and saves the result, is only tested.

**Forms**

- A spelling is right just when it's one of those in its class's cell, and the page shows the cell's
  first. If you type one of the table's spellings for that link, it's read as you typed it.

**Verdicts**

- Marking a sentence that fits another class throughout, and not the noun's own, adds exactly one
  mistake to that noun and none to anything else, and makes that noun the drill.
- The verdict on it names every class that fits all the answers, and no other. If nothing that you
  wrote tells two classes apart, no verdict drawn from your forms picks out one of them.
- If no class fits throughout, the sentence is unclear just when another class has all your right
  answers, or more of your answers than the noun's own has. Otherwise your forms are blamed.
- When forms are blamed, each wrong one counts once, and the noun doesn't. Of those, the one that
  you've missed most is drilled, unless the noun's own drill is under way.
- A right sentence adds no mistake.
- An unclear sentence changes nothing until you name a class. Naming the noun's own blames your
  forms, and naming another is one mistake about the noun. That you can name one only once is only
  tested.

**Progress**

- A sentence that follows a wrong class is recorded once, under all the classes that fit it, or
  under the one that you named when asked. Nothing else adds to the classes that you reach for.
- Each line of that list adds up just the records that have exactly its classes, so "class 1 or 3"
  never counts toward class 1.
- The lists leave out only nouns that have been deleted, respelled or moved to another class. The
  classes that you reach for also leave out nouns that you've learned.
- A weakness is mended just by the third right answer in a row in its own drill, or by passing its
  recall. Repairing a sentence mends nothing, except in a recall. A mistake about the weakness undoes
  the run, and the mending.
- Adding a sentence to a round adds one bead, and one to its outcome's total.

**Recalls**

- A weakness is learned just when three recalls have been passed. Only an answer to its own recall
  passes one, and only on a day when it's due. Any mistake about it leaves none passed.
- A recall falls due 1 day after a mistake, 3 after the first pass and 7 after the second, and stays
  due if you're late. It's never due on a day when that weakness has been missed, drilled or
  recalled, whatever the clock has done.
- An answer to a step of its drill puts it off to the next day if it was due, and otherwise leaves
  its date. No answer changes the recalls of anything but what was asked and what was missed.
- A recall that's due is passed by any answer that's counted and isn't a mistake about that
  weakness.
- A noun's recall gains nothing by a sentence while another class has all the forms that you got
  right. If that sentence is right, or unclear, nothing at all changes until you name a class.
- A recall's mistakes are counted and drilled as any others are. Naming a wrong class after shared
  forms is one mistake about the noun, and adds nothing to the classes that you reach for.
- The list of due recalls has, once each, just those that are due and that the tables can supply.
  Nouns come first, and then the longest overdue. The next date is the earliest that they can
  supply.
- The forms listed for a fill-in to hide are just its sentence's other forms whose recalls are due.
  Drawing "…" for them is only tested.
- None of this says that you passed a recall unaided. Another exercise, or the chart of forms, may
  have just shown you its answer.

**Examples**

- An example keeps the frame, with a noun from the tables that's approved, ticked and not due. Of
  those in its class, it's the earliest that you've never missed, or else the earliest.
- "One mistake, about the noun" has an example for each class that you followed or named, or none if
  one of those classes has no such noun. No other verdict has any. Nor has a sentence that's still
  unclear, or a right one, even if its recall then asks for the class and you name a wrong one.
- Unless you named the class, the examples are of all the classes that fit your answers, or of none.

**Exercises**

- Every noun and frame in an exercise is an approved one from the tables, and every sentence is a
  ticked pair. That includes a drill's choices, of which just one is right.
- A swap keeps its frame, and leaves something to repair. Every frame has at least two kinds of link.
- A swap is dealt whenever the tables allow one, and so is a drill's next step or a recall, which is
  about its weakness. A noun's recall is a sentence, unless there's no swap into that noun.
- When an exercise is dealt, none of a drill's choices is a noun whose recall is due. A swap starts
  from one only if every swap into that sentence does, and a fill-in has one only if every sentence
  with that form does. That a drill offers choices whenever enough nouns are left is only tested.
- When the round goes back to a weakness, its sentence has a noun or a form that's still open. One is
  found if there's any such swap, other than into the noun that you've just had.
- Saving, approving or deleting a noun or a frame changes no other, apart from that noun's ticks. A
  saved noun is in just the frames that were ticked for it.
- Saving a noun or a frame is refused just when it's already listed, or when it or its ticks have
  changed since the teacher opened it. A frame counts as listed only if its text is exactly the same.
  That she's asked before saving over a change is only tested.
- Saving a row of linking forms changes just the cells that she changed.

### Checked by the compiler

The page saves only through three functions in store.stet, and only the function that asks "Replace
the tables" calls the one that replaces them. Those claims are in app.stet. That the other two
refuse while the tables can't be read, and that the answer has to be yes, is only tested.

### Checked as it runs

Whenever the tables are changed or read, they're checked to have a row for each class, only
spellings in their cells, and no noun or frame twice. The proofs rely on that. A saved record is
trusted, so one that's edited by hand can say anything.

### Only tested

- Reading a form that's typed with capitals, hyphens or the rest of its word, and reading a frame's
  text into words.
- That the wording of a verdict, and of Progress, names all of its classes.
- That exercises come from the tables as they are now, and go when approval is withdrawn, even in a
  tab that has missed another's save.
- That a round's summary shows only sentences that the tables still make.
- That the teacher's forms and files keep just what she approved and ticked, and that a changed form
  asks before Escape, Back or a reload discards it.
- That she's told, on every screen, when storage can't be read.
- Rules 10 and 11. Two tabs whose saves fail or go unheard at random are compared with a slow model.
- Rule 12, on pastes that are drawn at random.
- The fourth rule, including in a tab that was open and didn't hear of the damage.
- That recalls come between the drill and the round, add no beads, and wait after "Later".
- That days are the browser's dates, and that a tab doesn't pass a recall on a day when another has
  missed, drilled or recalled that weakness.
- What's hidden until a recall is answered, and that a class's question and tiles fit on a phone.
- That a new verdict's headline is in view, with the corrected sentence if both fit. That in a narrow
  window the look-up and Progress's chart begin with the forms, and say that there's more to the side.
- That an example's wording and forms are right, that it saves nothing, that it goes with its
  exercise or when its noun falls due, and that it wraps on a phone.
- That a record from before there were recalls opens with its counts.
- How often review comes, and the order of a drill's steps. Which swaps the dealer prefers is
  compared with a slow model.
- That the page answers within a second on 500 nouns and 100 frames. test/large_tables.py times the
  built site, and needs Python and Chromium.
- That a double click or a held Enter doesn't answer for you. test/double_click.py tries the clicks
  on the built site, and needs Python and Chromium.
- All else that's drawn, worded and saved, including from two tabs.

A test checks that the starter's linking forms follow the regular pattern. Nothing checks that its
nouns and frames are good Zulu.

To check it all, run `stet prove --thorough`, and then `stet test --thorough --scripts`.

## Decisions and limits

- The starter comes approved, with its warning. A browser that has never saved tables begins with it.
- A right sentence earns the second step of a noun's drill, even with shared forms. That step is
  practice, and the last one asks for the class.
- A slip of form doesn't break a noun's run, since it isn't a mistake about the noun.
- Recalls come before a finished round's summary too, since its sentences could give them away.
  "Later" there leads to the summary, and they come back with the next round.
- While the page is asking for a noun's class, a recall or a drill's step hasn't been answered yet.
  So there's still nothing to look up, and leaving then counts for nothing. After shared forms, the
  page doesn't say that they were right, but its heading differs from the one for wrong forms, and a
  reload gives another try.
- If the clock has gone back, a new mistake is due the day after the date that it now shows, but
  skips any day on which that weakness was practiced. A right answer to a recall that's no longer
  due passes nothing. A recall that was dated while the clock was ahead waits for that date, even
  once the clock has been put right.
- A recall whose date has come, but which the tables can't supply, is listed as "waiting for the
  tables", with its noun's class hidden.
- A due noun's class can still be seen before its recall. It may be a swap's new noun, whose verdict
  gives its class, and a swap or a fill-in uses it if no other noun will do. A swap doesn't change
  its frame to avoid it. An exercise that's showing when a noun falls due stays, as in a tab that's
  left open overnight, and so does a round's summary.
- An example may have the noun that the swap started from. Only a noun's recall keeps it out, so it
  may show a form whose recall is due, as the corrected sentence and "Look up the forms" may.
- A fill-in hides a form by its class and link, so it shows another link that's spelled the same.
  The look-up and the legend's "ikhadi lakho lifikile" still show in a drill, and after an answer.
  Progress's chart always shows every form, even one whose recall is due.
- A noun that's spelled anew, even by just a capital, is a new noun. Its mistakes and recalls leave
  Progress, and the teacher isn't warned.
- Changing a linking form keeps its record. Mistakes that were counted against a mistyped form stay,
  with their drill and recalls, and a learned form stays learned under its new spelling.
- Saved progress that can't be read starts again, under an alert that goes at the next answer. The
  old text is kept in storage, but the page can't bring it back.
- Any change to the tables replaces the exercise, as does practice in another tab. An answer that was
  waiting isn't counted.
- Nothing is merged. One answer that another tab saves drops all of this tab's unsaved answers, and
  one change to the tables drops all its unsaved changes to them. Closing or reloading the tab loses
  them too, without asking.
- Tabs know only what's saved. A withdrawal or a missed recall that couldn't be saved holds just in
  its own tab, and a tab that was frozen doesn't notice a change that has since been undone.
- Anyone at the browser may edit the tables.
- A form is joined on as it's written, so a stem that begins with a vowel is left to the teacher's
  ticks.
- When the tables become unreadable, an open form goes without asking, and "Start over" isn't offered
  until they're back. A file that there's no room to store leaves practice paused.
- Classes 1a and 2a are listed under 1 and 2, whose forms they take. A teacher can change any form,
  but not the list of classes or the six kinds of link.
- Classes 4 and 9 have the same six forms, as do 8 and 10. So a slip of form with one of their nouns
  always leads to the question.
- If a noun is moved to another class, its old mistakes leave the lists.
- A box that has its word with no form in it is pointed out, as an empty one is, and isn't counted.
- Drill, under Progress, starts from the first step, even if that drill is under way.
- A noun doesn't come twice running if another can, so one missed noun by itself comes back about
  once in four.
- If a frame has the same link twice, that form's drill asks for the first, and hides the other.
- If another tab renames a noun or rewords a frame while its form is open, saving over that adds the
  form's as a second one, though the question says that it replaces the other change. Frames that
  differ by just a doubled space are two frames too, so withdrawing one leaves the other.
- A paste that doesn't cover the Class column goes by position, so a sheet that skips a class
  overwrites the wrong rows unless its numbers are pasted with it.
- Nothing can be undone in the tables. Deleting a noun or a frame asks first, and changing a cell
  doesn't. A phone may not ask before it reloads a form that hasn't been saved.
- A cell that's still being typed in isn't a change yet, and Back or a reload drops it without a
  word. Going to another screen drops one that can't be saved, such as "Se".
- Two refusals give the wrong reason. A file in UTF-16 or Windows-1252 is called empty, and a frame
  with a no-break space between two words that have holes is blamed on its brackets.
- With 500 nouns and 100 frames, a step takes about a quarter of a second at most, whether they allow
  no swap, one or many.

## The code

site/src/rules/ has no state or views, and is best read from diagnosis.stet, record.stet,
schedule.stet and course.stet. practice/, progress/ and tables/ are the three screens, store.stet is
what's saved, kept.stet is what a tab does when it can't save, and calendar.stet has today's date.

The page uses Stet's look, data_table and its grid, dialog, tabs, toasts, uploads and icons. It
leaves these parts out:

- data_table, for the bead diagram under a verdict. That's a small drawing whose columns are shaded
  and strung together, with nothing to sort or select.
- combobox's MultiSelect, for pairing nouns with frames. A teacher has to read each whole sentence
  and its translation, ticked or not, which chips don't allow.
- shortcuts and tooltips. The only key is Enter, and the page explains itself in plain sight.
