// The nouns and frames that the page comes with. A fluent speaker hasn't checked them.
import ./classes { Class }
import ./course { Course, Filled, Frame, Noun }
import ./pattern { Pattern }
import ./standard_forms { standard_forms }

fn one(class: Class, word: Filled, meaning: Filled) -> Noun {
  Noun { word, meaning, is_plural: false, class, is_approved: true }
}

fn many(class: Class, word: Filled, meaning: Filled) -> Noun {
  Noun { ..one(class, word, meaning), is_plural: true }
}

// Several of these are traps. A customer, a patient and a child aren't in the class for people, and
// a message and a machine only look as if they are.
const nouns: List<Noun> = [
  one(:c1, "umphathi", "manager"),
  one(:c1, "udokotela", "doctor"),
  one(:c1, "umshayeli", "driver"),
  many(:c2, "abaphathi", "managers"),
  many(:c2, "odokotela", "doctors"),
  one(:c3, "umyalezo", "message"),
  one(:c3, "umshini", "machine"),
  one(:c3, "umbuzo", "question"),
  many(:c4, "imiyalezo", "messages"),
  many(:c4, "imininingwane", "details"),
  one(:c5, "ikhadi", "card"),
  one(:c5, "iphasela", "parcel"),
  one(:c5, "ikhasimende", "customer"),
  many(:c6, "amakhadi", "cards"),
  many(:c6, "amaphepha", "papers"),
  one(:c7, "isicelo", "request"),
  one(:c7, "isikhalazo", "complaint"),
  one(:c7, "isiguli", "patient"),
  many(:c8, "izicelo", "requests"),
  many(:c8, "iziguli", "patients"),
  one(:c9, "imali", "money"),
  one(:c9, "inombolo", "number"),
  one(:c9, "i-akhawunti", "account"),
  one(:c9, "ingane", "child"),
  many(:c10, "izincwadi", "letters"),
  many(:c10, "izinombolo", "numbers"),
  one(:c11, "ucingo", "phone"),
  one(:c11, "ulwazi", "information"),
  one(:c14, "ubufakazi", "evidence"),
  one(:c14, "ubulungu", "membership"),
  one(:c15, "ukubhalisa", "registration"),
  one(:c15, "ukudla", "food"),
]

const staff = "umphathi udokotela umshayeli abaphathi odokotela"
const callers = "ikhasimende isiguli iziguli ingane"
const goods = "umshini ikhadi iphasela amakhadi amaphepha imali izincwadi ucingo"
const cases = "umyalezo umbuzo imiyalezo isicelo isikhalazo izicelo"
const records = "imininingwane inombolo izinombolo ulwazi ubufakazi ukubhalisa"
const lines = "ikhadi amakhadi inombolo izinombolo i-akhawunti ucingo"

fn frame(zulu: Str, english: Filled, words: Str) -> Frame {
  pattern = Pattern.parse(zulu) catch e { panic("{e.message()}") }
  Frame { pattern, english, nouns: words.words().list().map(word => Text(word)), is_approved: true }
}

const frames: List<Frame> = [
  frame(
    "[noun] [possessive]kho [subject]vinjiwe, kodwa sizo[object]vula.",
    "Your [noun] [is/are] blocked, but we will unblock [it/them].",
    lines,
  ),
  frame(
    "[noun] [possessive]kho [subject]fikile.",
    "Your [noun] [has/have] arrived.",
    "{staff} {callers} {goods} umyalezo imiyalezo isicelo ukudla",
  ),
  frame(
    "Ngiyaxolisa, [noun] [possessive]kho [negative]kafiki.",
    "I’m sorry, your [noun] [hasn’t/haven’t] arrived yet.",
    "{goods} udokotela umshayeli odokotela ingane isicelo izicelo ubufakazi ukudla",
  ),
  frame(
    "[noun] [possessive]kho [negative]sebenzi? Sizo[object]lungisa.",
    "Your [noun] [isn’t/aren’t] working? We will fix [it/them].",
    "{lines} umshini",
  ),
  frame(
    "Sizo[object]thumela [noun] [possessive]kho kusasa.",
    "We will send your [noun] tomorrow.",
    "{goods} umyalezo imiyalezo imininingwane isicelo ubufakazi ukudla",
  ),
  frame(
    "[noun] [possessive]mi [subject]matasa, kodwa ngizo[object]biza.",
    "My [noun] [is/are] busy, but I will call them.",
    "{staff} {callers}",
  ),
  frame(
    "[noun] [demonstrative] [subject]lindile; ngizo[object]siza manje.",
    "[This/These] [noun] [is/are] waiting; I will help them now.",
    "{staff} {callers}",
  ),
  frame(
    "[noun] [demonstrative] [subject]yaphuthuma; ngizo[object]bheka manje.",
    "[This/These] [noun] [is/are] urgent; I will look at [it/them] now.",
    "{cases} amaphepha izincwadi iphasela ulwazi ukubhalisa",
  ),
  frame(
    "Si[object]tholile [noun] [possessive]kho [relative]lahlekile.",
    "We have found your lost [noun].",
    "{goods} ingane imiyalezo isicelo izicelo ubufakazi",
  ),
  frame(
    "[noun] [possessive]kho [subject]balulekile kithi.",
    "Your [noun] [is/are] important to us.",
    "{cases} imininingwane ulwazi ubufakazi ubulungu ingane",
  ),
  frame(
    "Angi[object]boni [noun] [possessive]kho lapha.",
    "I don’t see your [noun] here.",
    "{cases} {records} i-akhawunti ubulungu imali",
  ),
  frame(
    "[noun] [demonstrative] [negative]tholakali namuhla.",
    "[This/These] [noun] [isn’t/aren’t] available today.",
    "{staff} umshini imininingwane inombolo amaphepha ulwazi ubufakazi ukudla",
  ),
  frame(
    "[noun] [possessive]kho [subject]sahlolwa.",
    "Your [noun] [is/are] still being checked.",
    "{records} isicelo isikhalazo izicelo amaphepha i-akhawunti ubulungu umshini",
  ),
  frame(
    "[noun] [relative]dingekayo [negative]kafiki.",
    "The [noun] that [is/are] needed [hasn’t/haven’t] arrived yet.",
    "udokotela odokotela umshini imininingwane ikhadi amaphepha imali izincwadi ulwazi ubufakazi ukudla",
  ),
]

pub fn starter_course() -> Course { Course { concords: standard_forms, nouns, frames } }
