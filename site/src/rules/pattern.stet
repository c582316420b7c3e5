// A sentence with holes, as a teacher writes it: "[noun] [possessive]kho [subject]fikile."
import unicode
import ./classes { Class, Concords, Link, is_spelling }

pub type Hole = noun | link(Link)

// A word of a pattern. One that has no hole is all in `before`.
pub data Word { before: Text, hole: Hole?, after: Text, starts_sentence: Bool }

pub type PatternError = stray_bracket(Text) | unknown_hole(Text) | not_one_noun | too_few_links

pub fn PatternError.message(self) -> Text {
  match self {
    :stray_bracket(word) => "“{word}” should have just one [ and then one ]."
    :unknown_hole(name) => "There’s no hole called [{name}]."
    :not_one_noun => "The sentence needs [noun], just once."
    :too_few_links =>
      "The sentence needs two different links, or it can’t tell a wrong class from a wrong form."
  }
}

pub type Pattern {
  pub readonly text: Text,
  pub readonly words: List<Word>,
  // The link of each dependent word, in the sentence's order.
  pub readonly links: List<Link>,
}
  // With only one link, any slip into another class's form would agree throughout.
  claim has_two_kinds(@links)

fn has_two_kinds(links: [Link]) -> Bool {
  claim result == any one in links {
    any other in links { one != other }
  }

  links.any(link => link != links[0])
}

pub fn Pattern.parse(text: Str) -> Pattern {
  // The boxes are drawn from `words`, and the dealer goes by `links`.
  claim if succeeds { result.links == result.words.filter_map(word => word.link()) }

  var words = List<Word>(), starts_sentence = true
  for written in text.words() {
    words.push(parse_word(written, starts_sentence))
    starts_sentence = written.bytes.last() is some('.' | '?' | '!')
  }

  if words.count(word => word.hole == Hole.noun) != 1 { fail PatternError.not_one_noun }
  links = words.filter_map(word => word.link())
  if not has_two_kinds(links) { fail PatternError.too_few_links }
  Pattern { text: text.trim(), words, links }
}

fn parse_word(written: Str, starts_sentence: Bool) -> Word {
  if not has_bracket(written) {
    return Word { before: written, hole: none, after: "", starts_sentence }
  }

  (before, some(rest)) = written.cut('[') else fail PatternError.stray_bracket(written)
  (name, some(after)) = rest.cut(']') else fail PatternError.stray_bracket(written)
  if has_bracket(before) or has_bracket(after) { fail PatternError.stray_bracket(written) }
  Word { before, hole: parse_hole(name), after, starts_sentence }
}

fn has_bracket(text: Str) -> Bool { text.has('[') or text.has(']') }

fn parse_hole(name: Str) -> Hole {
  key = name.lower_ascii()
  if key == "noun" { return :noun }
  :link(Link.from_name(key) else fail PatternError.unknown_hole(name))
}

// A pattern is saved as its text.
pub Pattern is StandIn {
  fn stand_in(self) -> Text { @text }

  fn from_stand_in(take text: Text) -> Pattern? {
    Pattern.parse(text) catch _ { return none }
  }
}

pub fn Word.link(self) -> Link? {
  :link(link) = (try @hole) else return none
  link
}

// What goes in this word's hole, with a capital if it's the first thing in a sentence.
pub fn Word.cased(self, filling: Str) -> Text {
  if @starts_sentence and @before.is_empty() { capitalized(filling) } else { filling }
}

pub fn Word.filling(self, concords: Concords, noun: Str, class: Class) -> Text {
  match @hole {
    none => ""
    some(:noun) => @cased(noun)
    some(:link(link)) => @cased(concords.form(class, link))
  }
}

// The sentence as it is when everything agrees with `noun`.
pub fn Pattern.written_with(self, concords: Concords, noun: Str, class: Class) -> Text {
  @words.map(word => "{word.before}{word.filling(concords, noun, class)}{word.after}").join(" ")
}

// Reads what was typed in this word's hole. It forgives capitals, the hyphens that grammars put
// round a form, and typing the rest of the word. It's none unless that leaves letters alone.
pub fn Word.read_spelling(self, concords: Concords, typed: Str) -> Text? {
  // What she types is never turned into another answer if it's one of the table's forms.
  claim every class: Class {
    if @link() is some(link) and concords.accepts(class, link, typed) { result == typed }
  }

  link = try @link()
  tidied = unicode.trim(typed).lower_ascii().replace("-", "")

  // Tidying does nothing to a word of small letters.
  prove if is_spelling(typed) { unicode.trim(typed) == typed }
  prove if is_spelling(typed) { typed.lower_ascii() == typed }
  prove if is_spelling(typed) { typed.replace("-", "") == typed }

  // A real form is left whole, even if it happens to end as its word does.
  if is_form(concords, link, tidied) { return tidied }

  (before, after) = (letters_of(@before), letters_of(@after))
  inside = tidied.strip_prefix(before)?.strip_suffix(after)

  // One end of the word could be there by chance, so it's only dropped if that leaves a real form.
  if inside is none {
    if tidied.strip_suffix(after) is some(rest) and is_form(concords, link, rest) { return rest }
    if tidied.strip_prefix(before) is some(rest) and is_form(concords, link, rest) { return rest }
  }

  spelling: Text = inside else tidied
  if spelling.is_empty() or letters_of(spelling) != spelling { return none }
  spelling
}

fn is_form(concords: Concords, link: Link, spelling: Str) -> Bool {
  Class.all.any(class => concords.accepts(class, link, spelling))
}

fn letters_of(text: Str) -> Text {
  text.lower_ascii().bytes.filter(byte => byte is 'a'..='z').utf8_lossy()
}

pub fn capitalized(text: Str) -> Text {
  var written = ""
  for letter in text.chars {
    written.push_char(if written.is_empty() { unicode.upper_char(letter) } else { letter })
  }

  written
}
