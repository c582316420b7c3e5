# Zulu Agreement Chains

A drill for helpline agents who are learning Zulu. It swaps the noun in a short service phrase, and
you repair every word that depends on it. Then it works out whether you put the noun in the wrong
class or misremembered one linking form, and drills just that.

It's a web page with no server, written in Stet, and it keeps everything in your browser. Stet's
pages are experimental, and this one has been tried only in Chromium.

**A fluent speaker hasn't checked the starter tables.** Their nouns and frames come approved so that
the page works at once, but a teacher should read them before anyone learns from them.

## Questions for the owner

The spec leaves these open, or can be read two ways. Each says what the page does today.

1. **Should the starter tables count as approved?** They do, though no teacher has approved them.
   They also stand in, under a red alert, for saved tables that can't be read, which brings back any
   starter sentence that the teacher had withdrawn. The page could deal nothing until she approves.
2. **Should shared forms earn a step in a noun's drill?** A right sentence is the second of its three
   steps, even if it would fit another class too, as any sentence does in classes 4, 8, 9 and 10.
   It's never the last step, which asks for the class. The drill could ask there too.
3. **Should a slip of form break a noun's run of three?** It's counted, and she gets another
   sentence, but the run stands and that form isn't drilled then. It could restart the run.
4. **Should a noun keep its history when its spelling is corrected?** A noun is known by its
   spelling, so even a new capital takes its mistakes off the lists, and two nouns can't be spelled
   alike. Giving nouns ids would mend both, and would change the teacher's file.
5. **Should any change to the tables replace the exercise?** It does, as does practice in another
   tab, and an answer that's half typed or waiting for its class isn't counted. The page could keep
   an exercise that still applies.
6. **Should agents be able to edit the tables?** Anyone at the browser can, and can edit her saved
   record by hand. Preventing that needs a server.
7. **Should a frame whose stem begins with a vowel be refused?** A form is joined on as it's written,
   so `[subject]enzekile` gives *lienzekile* for *lenzekile*. The editor warns and previews, and
   leaves it to the teacher's ticks. The same goes for adjectives.

## Using it

    stet run --watch    # serves it at http://127.0.0.1:8080, and needs Node 22.15 or later
    stet release        # writes the site to site/dist, to serve at the top of a site

- **Practice.** Type over each box and press Enter. A round is ten sentences. A mistake starts a
  drill, which ends after three right answers in a row, or when you leave it. About one sentence in
  three goes back to something that you've missed.
- **Progress** lists the nouns and forms that you've missed, and the classes that you use by mistake.
- **Tables** is for the teacher: nouns, sentence frames and linking forms. She ticks each sentence
  that a noun and a frame may make, and saves her tables to a file for the agents to open.

## Its rules

1. **A sentence that agrees throughout with the wrong class is one mistake about the noun.**
2. **A form that several classes share is never evidence for just one.** *Ikhadi wakho ufikile*
   follows "class 1 or 3". Right answers that are shared don't show that you know the noun either,
   so when a mixed sentence leaves its class in doubt, the page asks which you meant.
3. **Only approved nouns and frames are combined,** and only in pairs that the teacher has ticked.
   The editor previews the other pairs, so that she can judge them.

### Proved

These hold for any tables and any answers, in each call that returns. The claims are in
site/src/rules/, and they stop there: that the screens pass these functions the right noun, answers
and tables, and show what comes back, is only tested.

**Forms**

- A spelling is right just when it's one of those in its class's cell. The form that the page shows
  is the cell's first, and a form that you type as the table has it is read as that form.

**Verdicts**

- Marking a sentence that fits another class throughout, and not the noun's own, adds exactly one
  mistake to that noun and none to anything else, and makes that noun the drill.
- The verdict on it names every class that fits all the answers, and no other. If nothing that you
  wrote tells two classes apart, no verdict drawn from your forms picks out one of them.
- If no class fits throughout, you're asked just when another class has all your right answers, or
  more of your answers than the noun's own has. Otherwise your forms are blamed.
- When forms are blamed, each wrong one counts once, and the noun doesn't. Of those, the one that
  you've missed most is drilled, unless the noun's own drill is under way.
- A right sentence adds no mistake, and an unclear one changes nothing until it's settled. Naming the
  noun's class then blames your forms, and naming another is one mistake about the noun.
- Only an unclear sentence can be settled, and what comes back can't be settled again. That the page
  keeps what comes back, in place of the question, is only tested.

**Progress**

- A sentence that follows a wrong class is recorded once, under all the classes that fit it, or
  under the one that you named when asked. Nothing else adds to the classes that you reach for.
- Each line of that list adds up just the records that have exactly its classes, so "class 1 or 3"
  never counts toward class 1. The lists leave out only nouns that have left the tables, or their
  class.
- A weakness is mended just by the third right answer in a row in its own drill, and never by a
  repaired sentence. A mistake about it undoes the run, and the mending.
- Adding a sentence to a round adds one bead, and one to its outcome's total.

**Exercises**

- Every noun and frame in an exercise is an approved one from the tables that the dealer was given,
  and every sentence is a ticked pair. That includes a drill's choices, of which just one is right.
- A swap keeps its frame, and leaves something to repair. Every frame has at least two kinds of link.
- A swap is dealt whenever the tables allow one, and so is a drill's next step, which is about that
  drill's weakness.
- A review sentence has a noun or a form that you've missed, and is found whenever there is one with
  another noun than the last.
- Saving, approving or deleting a noun or a frame changes no other, apart from that noun's ticks. A
  saved noun is in just the frames that were ticked for it.
- Saving a noun or a frame is refused just when it's already listed, or when it or its ticks are no
  longer what its form was opened on. Saving a row of linking forms changes just the cells that she
  changed. That the editors pass in what she saw, and ask before they save over a change, is only
  tested.

### Checked as it runs

Whenever the tables are changed or read, they're checked to have a row for each class, only
spellings in their cells, and no noun or frame twice. The proofs rely on that. A saved record is
trusted, so one that's edited by hand can say anything.

### Only tested

- Reading a form that's typed with capitals, hyphens or the rest of its word, and reading a frame's
  text into words.
- That the wording of a verdict, and of Progress, names all of its classes.
- That exercises come from the tables as they are now, and go when approval is withdrawn, even in a
  tab that has missed another's save.
- That a round's summary shows only sentences that the tables still make.
- That the teacher's forms and files keep just what she approved and ticked, and that a changed form
  asks before Escape, Back or a reload discards it.
- That she's told, on every screen, when storage can't be read or the tables can't be saved.
- How often review comes, which sentence the dealer prefers, and the order of a drill's steps.
- That a double click or a held Enter doesn't answer for you. test/double_click.py tries the clicks
  on the built site, and needs Python and Chromium.
- All else that's drawn, worded and saved, including from two tabs.

A test checks that the starter's linking forms follow the regular pattern. Nothing checks that its
nouns and frames are good Zulu.

To check it all, run `stet prove --thorough`, and then `stet test --thorough --scripts`.

## Decisions and limits

- Classes 1a and 2a are listed under 1 and 2, whose forms they take. A teacher can change any form,
  but not the list of classes or the six kinds of link.
- Classes 4 and 9 have the same six forms, as do 8 and 10. So a slip of form with one of their nouns
  always leads to the question.
- If a noun is moved to another class, its old mistakes leave the lists.
- A box that has its word with no form in it is pointed out, as an empty one is, and isn't counted.
- Drill, under Progress, starts from the first step, even if that drill is under way.
- A noun doesn't come twice running if another can, so one missed noun by itself comes back about
  once in four.
- If a frame has the same link twice, that form's drill asks for the first, and hides the other.
- If another tab renames a noun or rewords a frame while its form is open, saving over that adds the
  form's as a second one.
- Nothing can be undone in the tables. Deleting a noun or a frame asks first, and changing a cell
  doesn't. A phone may not ask before it reloads a form that hasn't been saved.
- With 500 nouns and 100 frames, a step takes a quarter of a second at most. But if tables that large
  allow no swap at all, as when every noun is in one class, finding that out takes 15 seconds.

## The code

site/src/rules/ has no state or views, and is best read from diagnosis.stet, record.stet and
course.stet. practice/, progress/ and tables/ are the three screens, and store.stet is what's saved.

The page uses Stet's look, data_table and its grid, dialog, tabs, toasts, uploads and icons. It
leaves these parts out:

- data_table, for the bead diagram under a verdict. That's a small drawing whose columns are shaded
  and strung together, with nothing to sort or select.
- combobox's MultiSelect, for pairing nouns with frames. A teacher has to read each whole sentence
  and its translation, ticked or not, which chips don't allow.
- shortcuts and tooltips. The only key is Enter, and the page explains itself in plain sight.
