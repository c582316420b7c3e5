# Zulu Agreement Chains

This is a drill for helpline agents who are learning Zulu. Each Zulu noun has a class, and the words
that depend on it take that class's linking forms. The page swaps the noun in a short service
phrase, and you repair the other words. It then works out whether you put the noun in the wrong
class or misremembered one form, and drills just that.

**No fluent speaker has checked the starter tables.** A new browser begins with them, already
approved, so that the page works at once, but a teacher should read them before anyone learns from
them.

## Running it

The page is written in Stet. It has no server, and keeps everything in your browser. It has been
tried only in Chromium.

    stet run --watch    # serves it at http://127.0.0.1:8080, and needs Node 22.15 or later
    stet release        # writes it to site/dist, to serve at the top of a site

**Practice** deals rounds of ten sentences. **Progress** lists your weaknesses, which are the nouns
and forms that you've missed, and the classes that you use by mistake. Under **Tables**, a teacher
edits the nouns, sentence frames and linking forms, and saves them to a file for the agents to open.

## An example

Sentences come at random, so first narrow the choice. In a browser with no progress, open Tables and
then Frames, and switch off Approved for every frame but the first.

1. Open Practice, and press "Another sentence" until the new noun is *ikhadi*. The sentence to
   repair means "Your card is blocked, but we will unblock it."
2. Type `wa`, `u` and `m` over the three boxes, and press Enter after each.
3. The page corrects those to *Ikhadi **la**kho **li**vinjiwe, kodwa sizo**li**vula*, and says:

   > **One mistake, about the noun**
   >
   > Your words all follow class 1 (a person). Ikhadi is in class 5.

4. Press "Drill the class of ikhadi". Pick *iphasela* or *ikhasimende*, whichever is offered, and
   press Next. Repair the sentence with `la`, `li` and `li`, press Next, and pick class 5. The page
   says "Mended the class of ikhadi", and will ask you to recall that class tomorrow.

To get the other frames back, press "Restore the starter" under Tables.

## Rules

### Verdicts

1. A sentence that agrees throughout with a wrong class is one mistake about the noun. If your
   answers show that you know its class, each wrong form is one mistake instead. A box with no form
   in it is pointed out, and isn't counted.
2. A form that several classes share is never evidence for just one, so *Ikhadi wakho ufikile*
   follows "class 1 or 3". The page asks for the noun's class if a mixed sentence leaves it in
   doubt, or if a recall's right forms would fit another class too. Nothing counts until you name
   one, and a wrong one is one mistake about the noun. After right forms, Progress doesn't list it
   as a class that you use.
3. Only "One mistake, about the noun" comes with examples, which count for nothing. They show the
   same frame with a noun of each class that you followed or named, and there are none if one of
   those classes has no noun that will do. The noun is the earliest in the tables that you've never
   missed, or else the earliest.

### Drills and recalls

4. A mistake starts a drill of the noun, or of the wrong form that you've missed most. You may leave
   it, and three right answers in a row mend the weakness. A form's drill has fill-ins. A noun's has
   you pick a classmate, repair a sentence and name the class, and a slip of form doesn't interrupt
   it. If there are too few nouns for a drill's step or a recall, you name the class instead.
5. A drill comes first, then the recalls that are due, and then the round and its summary. Nouns are
   recalled before forms, each with the longest overdue first. "Later" puts recalls off until the
   next round or day, though they're still due.
6. Only a round's sentences add to its totals. About one in three goes back to a weakness that isn't
   mended, but a noun doesn't come twice running if another can.
7. A weakness is learned by passing three recalls, each when it's due. They fall due 1 day after
   your last mistake, 3 days after the first pass, which also mends it, and 7 days after the second.
   Any mistake about it starts them again. Progress folds away what's learned.
8. A form's recall is one fill-in. A noun's is one sentence, which passes if only your forms are
   blamed. There's nothing to look up until you've finished answering.
9. No recall passes on a day when you've already missed, drilled or recalled that weakness, in any
   tab. Answering a drill's step puts a due recall off until the next day, and never passes or
   undoes one. Days are the browser's dates when you answer, so recalls wait if the clock goes back.
   Weaknesses that were saved before there were recalls are due at once.
10. Exercises avoid giving away a recall that's due. A fill-in shows "…" for any other form
    that's due, even after you answer. A noun that's due is never an example or a drill's choice,
    and Progress hides its class. It starts a swap only if no other noun would do in that frame, and
    appears in a fill-in only if no other has that form.

### Tables and saving

11. Only approved nouns and frames are combined, in the pairs that the teacher has ticked, though
    the editor previews the rest. A withdrawn sentence leaves every tab's exercise and summary. A
    recall that the tables can't supply isn't dealt or counted as due, and keeps its place until
    they can.
12. Any spelling in a form's cell is right, and the page shows the first. A frame needs two kinds of
    link, and a swap keeps its frame and leaves something to repair.
13. Saving a noun, a frame or a cell leaves the others as they are, and a repeated noun or frame is
    refused. The page asks before it deletes a noun or a frame, discards an edited form, saves over
    another tab's change or replaces the tables.
14. A paste that covers the Class column is refused unless each entry there names the row that it
    lands on, as "5", "C5" or "Class 5". The refusal names the first that doesn't.
15. Nothing stands in for saved tables that can't be read. Every tab pauses, and shows only your
    totals, until someone confirms "Open a file" or "Restore the starter". Your progress is kept.
16. A tab keeps what it couldn't save under an alert on every screen that can't be dismissed, and
    tries again at its next answer or edit. Once another tab saves progress or tables, this one
    drops its unsaved changes of that kind, and says so until you dismiss that.

## What's proved, and what's only tested

The proofs cover the functions in site/src/rules, for any tables and answers, unless the page stops
with an error. They show that:

- Each answer gets the right verdict, and changes just the mistakes, drill and recalls that it
  should (rules 1, 2, 4 and 7 to 9). Progress's lists add those up correctly.
- Exercises and examples use only approved pairs, and spare due recalls (rules 3, 10 and 11). An
  exercise is dealt whenever the tables allow one, and due recalls are listed in order.
- Spellings, swaps and the teacher's edits are as rules 12 and 13 say, apart from the asking.

The compiler checks that only the store saves anything, and that only the code that asks can replace
the tables. Whenever the tables are read or changed, the page checks that they're well formed, which
the proofs rely on. It trusts a saved record.

Everything else is only tested. That includes:

- What each screen shows, says and asks, on a phone too, and that it gives the rules the right
  answers, date and tables.
- Reading what you type, and ignoring a double click or a held Enter.
- Which exercise comes next, when a drill offers choices, and what joins a round (rules 4 to 6).
- Pasting, files, old records, storage and two tabs (rules 9 and 14 to 16).
- That the page answers within a second with 500 nouns and 100 frames.

Nothing checks that the starter's nouns and frames are good Zulu. To run every check, use `stet
prove --thorough` and then `stet test --thorough --scripts`, which needs Python and Chromium.

## Limits

### For a learner

- A pass doesn't show that you knew the answer unaided. A due noun may be a swap's new noun, or stay
  on a screen that's left open overnight. A due form shows in Progress's chart, and may show in
  other sentences, the look-up and the legend. The heading over the question about a class hints
  whether your forms were right, and a reload then gives another try.
- A recall that was dated while the clock was ahead still waits for that date once it's put right.
- A change to the tables, or practice in another tab, replaces your exercise and what you've typed.
  "Drill", under Progress, restarts a drill that's under way.
- Classes 4 and 9 have the same forms, as do 8 and 10, so any slip with their nouns brings the
  question about the class. Classes 1a and 2a are listed under 1 and 2.
- Saved progress that can't be read starts again, under an alert that goes at your next answer. The
  page can't bring it back.

### For a teacher

- Anyone at the browser may edit the tables. Nothing can be undone, and a cell changes without
  asking.
- Respelling a noun, even by a capital, or changing its class takes its mistakes and recalls off
  Progress with no warning. Correcting a form keeps its record, including mistakes that a typo
  caused.
- A paste without the Class column goes by position, so a sheet that skips a class overwrites the
  wrong rows.
- Back, a reload or another screen can silently drop a cell that's being typed in. An open form goes
  without asking if the tables become unreadable, and may do so when a phone reloads.
- If another tab renames a noun or rewords a frame, saving over that adds a second one, though the
  question says that it replaces the change. Frames that differ by a doubled space are two frames
  too, so withdrawing one leaves the other.
- The classes and the six kinds of link are fixed. A form is joined on as it's written, so check any
  stem that begins with a vowel.
- A file in UTF-16 or Windows-1252 is wrongly called empty, and a no-break space in a frame can be
  blamed on its brackets.

### For anyone whose storage is full

- Closing or reloading a tab loses its unsaved work without asking. Nothing is merged, so one answer
  that another tab saves drops all of this tab's unsaved answers, and likewise for the tables.
- Tabs know only what's saved, so an unsaved withdrawal or missed recall holds only in its own tab.
  A frozen tab also misses a change that has since been undone.
- A file that there's no room for can't replace unreadable tables, though the starter can.

## The code

In site/src, rules/ has no state or views, and is best read from diagnosis.stet, marked.stet,
record.stet and dealer.stet. The three screens are practice/, progress/ and tables/, and store.stet
has what's saved. The tests share the steps in helpers.tests.

The page uses Stet's look, data_table, dialog, tabs, toasts, uploads and icons. The bead diagram
isn't a data_table, since it's a drawing with nothing to sort. Pairs aren't ticked in a MultiSelect,
since a teacher has to read each whole sentence. Enter is the only key and nothing is hidden behind
a hover, so there are no shortcuts or tooltips.
