# Zulu Agreement Chains

A drill for helpline agents who are learning Zulu. It swaps the noun in a short service phrase, and
you repair every word that depends on it. Then it works out whether you put the noun in the wrong
class or misremembered one linking form, and drills just that.

It's a web page with no server, written in Stet, and it keeps everything in your browser. Stet's
pages are experimental, and this one has been tried only in Chromium.

**A fluent speaker hasn't checked the starter tables.** Their nouns and frames come approved so that
the page works at once, but a teacher should read them before anyone learns from them.

## Using it

    stet run --watch    # serves it at http://127.0.0.1:8080, and needs Node 22.15 or later
    stet release        # writes the site to site/dist

- **Practice.** Type over each box and press Enter. A round is ten sentences. A mistake starts a
  drill, which ends after three right answers in a row, or when you leave it. About one sentence in
  three goes back to something that you've missed.
- **Progress** lists the nouns and forms that you've missed, and the classes that you use by mistake.
- **Tables** is for the teacher: nouns, sentence frames and linking forms. She ticks each sentence
  that a noun and a frame may make, and saves her tables to a file for the agents to open.

## Its rules

1. **A sentence that agrees throughout with the wrong class is one mistake about the noun.**
2. **A form that several classes share is never evidence for just one.** *Ikhadi wakho ufikile*
   follows "class 1 or 3". Right answers that are shared don't show that you know the noun either,
   so when a mixed sentence leaves its class in doubt, the page asks which you meant.
3. **Only approved nouns and frames are combined,** and only in pairs that the teacher has ticked.
   The editor previews the other pairs, so that she can judge them.

### Proved

These hold for any tables and any answers. The claims are in site/src/rules/.

- Marking a sentence that fits another class throughout, and not the noun's own, adds exactly one
  mistake to that noun and none to anything else, and makes that noun the drill.
- The verdict on it names every class that fits all the answers, and no other. If nothing that you
  wrote tells two classes apart, no verdict drawn from your forms picks out one of them.
- In a repaired sentence, forms are blamed only if your right answers rule out every other class, or
  you name the noun's class. Each wrong form then counts once, and the noun doesn't.
- A right sentence adds no mistake, an unclear one changes nothing until it's settled, and marking a
  sentence never marks anything as mended.
- A `Sentence`, which is what exercises are made of, can be built just when its noun and its frame
  are approved and paired. Every frame has at least two kinds of link.

### Only tested

- Reading what you type, and looking a spelling up in the table, on which those proofs rest.
- That exercises come from the tables as they are now, and go when approval is withdrawn.
- Just when a mixed sentence leads to a question, which weak form is drilled, and the drills' steps.
- All that's drawn, worded, added up, edited and saved, including from two tabs.

To check it all, run `stet prove --thorough`, and then `stet test --thorough --scripts`.

## Decisions and limits

- Classes 1a and 2a are listed under 1 and 2, whose forms they take. A teacher can change any form,
  but not the list of classes or the six kinds of link.
- A form is joined to its stem as it's written. So frames can't have stems that begin with a vowel,
  or adjectives, where the sounds merge.
- Classes 4 and 9 have the same six forms, as do 8 and 10. So a slip of form with one of their nouns
  always leads to the question.
- A noun is known by its spelling, so it can be listed only once. If it's renamed or moved to another
  class, its old mistakes leave the lists.
- A slip of form during a noun's drill is counted, but doesn't break the run of three.
- Anyone at the browser can edit the tables.

## The code

site/src/rules/ has no state or views, and is best read from diagnosis.stet, record.stet and
course.stet. practice/, progress/ and tables/ are the three screens, and store.stet is what's saved.

The page uses Stet's look, data_table and its grid, dialog, tabs, toasts, uploads and icons. It
leaves these parts out:

- data_table, for the bead diagram under a verdict. That's a small drawing whose columns are shaded
  and strung together, with nothing to sort or select.
- combobox's MultiSelect, for pairing nouns with frames. A teacher has to read each whole sentence
  and its translation, ticked or not, which chips don't allow.
- shortcuts and tooltips. The only key is Enter, and the page explains itself in plain sight.
