import json
import ../helpers { five_nouns, starter_noun }
import ./classes { Row }
import ./course { Frame }
import ./diagnosis { Answer }
import ./starter_course { starter_course }

const today = 1

// The starter course, with approval taken away from the nouns and frames at these positions.
fn course_without(nouns: [u8], frames: [u8]) -> Course {
  var all_nouns = copy starter_course().nouns, all_frames = copy starter_course().frames
  for at in nouns { all_nouns[Int(at) % all_nouns.size].is_approved = false }
  for at in frames { all_frames[Int(at) % all_frames.size].is_approved = false }
  Course { ..starter_course(), nouns: all_nouns, frames: all_frames }
}

fn is_from(course: Course, sentence: Sentence) -> Bool {
  course.nouns.has(sentence.noun) and course.frames.has(sentence.frame)
}

// Whether some approved frame reads differently with two of its approved nouns' classes.
fn has_swap(course: Course) -> Bool {
  course.frames.any(frame => {
    nouns = course.nouns.filter(noun => noun.is_approved and frame.nouns.has(noun.word))
    readings = nouns.map(noun => frame.pattern.written_with(course.concords, "noun", noun.class))
    frame.is_approved and Set.of(readings).size > 1
  })
}

fn swap_for(course: Course, record: Record, seed: Int) -> Swap? {
  var dealer = Dealer(course, record, today, seed)
  dealer.deal_swap()
}

fn drill_for(course: Course, record: Record, seed: Int) -> Exercise? {
  var dealer = Dealer(course, record, today, seed)
  dealer.deal_drill()
}

// The starter's next sentences, each dealt with the one before as the previous.
fn swaps_in_a_row(total: Int, record: Record) -> List<Swap> {
  course = starter_course()
  var dealer = Dealer(course, record, today, 7)
  List.filled_by(total, _ => {
    swap = dealer.deal_swap() else panic("there are swaps")
    dealer.previous = swap.after
    swap
  })
}

fn step_of(course: Course, weakness: Weakness, steps_done: Int, seed: u8) -> Exercise? {
  var record = Record()
  record.start_drill(weakness)
  if weakness is :noun(word, class) and course.noun(word) is some(noun) {
    for _ in 0..steps_done { record.mark_class(noun, class, today) }
  }

  drill_for(course, record, seed)
}

test "a swap is one of the course's frames with two of its nouns, and needs repair" (
  nouns: List<u8>,
  frames: List<u8>,
  seed: u8,
) {
  course = course_without(nouns, frames)
  dealt = swap_for(course, Record(), seed)
  expect (dealt is not none) == has_swap(course)
  swap = dealt else return
  expect is_from(course, swap.before) and is_from(course, swap.after)
  expect swap.before.frame == swap.after.frame
  unrepaired = swap.after.frame.pattern.written_with(
    course.concords, swap.after.noun.word, swap.before.noun.class,
  )

  expect unrepaired != swap.after.zulu(course.concords)
}

test "with just two nouns and one frame approved, a swap is dealt whenever they make one" {
  var course = starter_course()
  for edit frame in course.frames { frame.is_approved = frame.english.ends_with("arrived.") }
  var dealt = 0
  for second in 0..course.nouns.size {
    for first in 0..second {
      for at in 0..course.nouns.size { course.nouns[at].is_approved = at == first or at == second }
      is_dealt = swap_for(course, Record(), first + second) is not none
      expect is_dealt == has_swap(course)
      if is_dealt { dealt += 1 }
    }
  }

  expect 0 < dealt < course.nouns.size * (course.nouns.size - 1) / 2
}

test "there's no swap among nouns that take the same forms" {
  nouns = starter_course().nouns.filter(noun => noun.class is :c4 | :c9)
  expect swap_for(Course { ..starter_course(), nouns }, Record(), 1) is none
}

test "every noun comes up, never twice running, and a missed one comes up most" {
  var record = Record(), seen = Map<Text, Int>()
  var started_from = Set<Text>()
  var previous: Sentence? = none
  record.mark_class(starter_noun("imali"), :c1, today)
  for swap in swaps_in_a_row(400, record) {
    expect swap.after.noun != previous?.noun
    started_from.add(swap.before.noun.word)
    seen.get_or_insert(swap.after.noun.word, 0) += 1
    previous = swap.after
  }

  expect seen.size == starter_course().nouns.size and started_from.size == seen.size
  expect seen.all((word, times) => if word == "imali" { times > 80 } else { times < 30 })
}

// Of this many sentences in a row, how many are wanted?
fn count_dealt(total: Int, record: Record, is_wanted: fn(Sentence) -> Bool) -> Int {
  swaps_in_a_row(total, record).count(swap => is_wanted(swap.after))
}

fn miss_form(edit record: Record, class: Class, link: Link) {
  _ = record.mark_form(starter_course().concords, class, Answer { link, spelling: "x" }, today)
}

fn mend_form(edit record: Record, class: Class, link: Link) {
  concords = starter_course().concords
  miss_form(edit record, class, link)
  right = Answer { link, spelling: concords.form(class, link) }
  for _ in 0..3 { _ = record.mark_form(concords, class, right, today) }
}

test "mended forms take no review from an open noun" {
  var record = Record()
  record.mark_class(starter_noun("ikhadi"), :c1, today)
  alone = count_dealt(600, record, sentence => sentence.noun.word == "ikhadi")
  for class in [Class.c1, :c2, :c3, :c6, :c7, :c9, :c10, :c11] {
    mend_form(edit record, class, :subject)
  }

  expect count_dealt(600, record, sentence => sentence.noun.word == "ikhadi") == alone
  expect 130 <= alone <= 180
}

// A noun never comes twice running, so a form that only one noun has comes back once in four.
test "a missed form comes back, even if few of its class's nouns have a sentence with it" {
  (class, link) = each((Class.c1, Link.relative), (:c3, :negative), (:c5, :demonstrative))
  var record = Record()
  miss_form(edit record, class, link)
  times = count_dealt(600, record, sentence => {
    sentence.noun.class == class and sentence.frame.pattern.links.has(link)
  })

  expect 130 <= times <= 240
}

test "a missed noun comes back in a sentence that has its class's missed form, if it has one" {
  var record = Record()
  miss_form(edit record, :c11, :negative)
  record.mark_class(starter_noun("ucingo"), :c1, today)
  course = starter_course()
  var dealer = Dealer(course, record, today, each(0..20))
  expect dealer.review_swap() is some(swap) and swap.after.frame.pattern.links.has(:negative)
}

test "with nothing missed, a frame never comes twice running" {
  var previous: Sentence? = none
  for swap in swaps_in_a_row(200, Record()) {
    expect swap.after.frame != previous?.frame
    previous = swap.after
  }
}

// Classes 4 and 9 have the same forms, and 1 and 3 differ only in some links.
const drawn_classes: List<Class> = [:c5, :c7, :c1, :c3, :c4, :c9]

data DrawnNoun {
  class: u8,
  is_withdrawn: Bool,
  is_missed: Bool,
  is_mended: Bool,
  is_due: Bool,
  unticked: [Bool; 3],
}

// Class 7 accepts class 5's forms here, so their swaps go only one way.
fn drawn_course(drawn: [DrawnNoun]) -> Course {
  var nouns = List<Noun>()
  var frames = starter_course().frames[..3].map(frame => Frame { ..frame, nouns: [] })
  for at, noun in drawn {
    nouns.push(Noun {
      word: "noun{at}",
      meaning: "thing",
      is_plural: false,
      class: drawn_classes[(Int(noun.class) + at) % drawn_classes.size],
      is_approved: not noun.is_withdrawn,
    })

    for position in 0..3 {
      if not noun.unticked[position] { frames[position].nouns.push("noun{at}") }
    }
  }

  standard = starter_course().concords
  lenient = Row { ..standard.row(:c7), subject: "si/li", possessive: "sa/la", object: "si/li" }
  Course { concords: standard.with_row(lenient), nouns, frames }
}

fn all_swaps(course: Course) -> List<Swap> {
  var swaps = List<Swap>()
  for frame in course.frames {
    sentences = course.nouns.filter_map(noun => Sentence.of(noun, frame))
    for before in sentences {
      for after in sentences {
        needs_repair = frame.pattern.links.any(link => {
          not course.concords.accepts(
            after.noun.class,
            link,
            course.concords.form(before.noun.class, link),
          )
        })

        if needs_repair { swaps.push(Swap { before, after }) }
      }
    }
  }

  swaps
}

// For each new noun, the swaps into it that have the lowest cost.
fn best_for_each_noun(swaps: [Swap], cost: fn(Sentence) -> Int) -> List<Swap> {
  swaps.filter(
    swap => swaps.all(
      other => other.after.noun != swap.after.noun or cost(swap.after) <= cost(other.after)
    )
  )
}

// A swap starts from a noun that's due only if every swap into its sentence does.
fn without_needless_due(swaps: [Swap], due: [Text]) -> List<Swap> {
  swaps.filter(
    swap => not due.has(swap.before.noun.word)
      or swaps.all(other => other.after != swap.after or due.has(other.before.noun.word))
  )
}

// A slow model of which swaps may be dealt, whether as review or not.
fn preferred_swaps(course: Course, record: Record, due: [Text], previous: Sentence?) -> List<Swap> {
  swaps = without_needless_due(all_swaps(course), due)
  fresh = swaps.filter(swap => swap.after.noun != previous?.noun)
  ordinary = best_for_each_noun(
    if fresh.is_empty() { swaps } else { fresh },
    sentence => if sentence.frame == previous?.frame { 1 } else { 0 },
  )

  review = best_for_each_noun(
    fresh.filter(
      swap => open_mistakes(record, membership_of(swap.after.noun))
          + form_mistakes(record, swap.after)
        > 0
    ),
    sentence => {
      repeat_cost = if sentence.frame == previous?.frame { 1 } else { 0 }
      repeat_cost + if form_mistakes(record, sentence) == 0 { 2 } else { 0 }
    },
  )

  ordinary + review
}

fn open_mistakes(record: Record, weakness: Weakness) -> Int {
  if record.mended.has(weakness) { 0 } else { record.count(weakness) }
}

fn form_mistakes(record: Record, sentence: Sentence) -> Int {
  sentence.frame.pattern.links.sum(link => open_mistakes(record, :form(sentence.noun.class, link)))
}

test "just the preferred swaps are dealt, and each of them comes up" (
  drawn: [DrawnNoun; 5],
  missed_link: Link,
  mended_link: Link,
  seed: u8,
) {
  course = drawn_course(drawn)
  var record = Record()
  miss_form(edit record, course.nouns[0].class, missed_link)
  mend_form(edit record, course.nouns[1].class, mended_link)
  var due = List<Text>()
  for at, noun in course.nouns {
    if drawn[at].is_due {
      record.mark_class(noun, :c15, today - 1)
      due.push(noun.word)
      continue
    }

    if drawn[at].is_missed { record.mark_class(noun, :c15, today) }
    if drawn[at].is_missed and drawn[at].is_mended {
      record.mark_class(noun, noun.class, today + 1, is_recall: true)
    }
  }

  var dealer = Dealer(course, record, today, seed)
  dealer.previous = dealer.rng.choice(all_swaps(course))?.after
  preferred = preferred_swaps(course, record, due, dealer.previous)
  var unseen = copy preferred
  for times in 0..5000 {
    if times >= 30 and unseen.is_empty() { break }
    swap = dealer.deal_swap() else break
    expect preferred.has(swap)
    unseen.retain(other => other != swap)
  }

  expect unseen.is_empty()
}

test "a noun's drill offers one classmate, among approved nouns" (nouns: List<u8>, seed: u8) {
  course = course_without(nouns, [])
  step = step_of(course, :noun("ikhadi", :c5), 0, seed)
  approved = course.nouns.filter(noun => noun.is_approved)
  is_drilled = approved.any(noun => noun.word == "ikhadi")
  has_choices = 2 <= approved.count(noun => noun.class == :c5) < approved.size
  expect (step is not none) == is_drilled
  expect (step is some(:pick_classmate(_, _))) == (is_drilled and has_choices)
  some(:pick_classmate(noun, choices)) = step else return
  expect noun.word == "ikhadi" and not choices.has(noun)
  expect choices.count(choice => choice.class == :c5) == 1
  expect choices.all(choice => choice.is_approved)
}

test "a noun's drill offers choices whenever enough nouns aren't due" (
  is_due: [Bool; 5],
  seed: u8,
) {
  course = five_nouns()
  var record = Record(), free = List<Noun>()
  for at, noun in course.nouns {
    if is_due[at] { record.mark_class(noun, :c15, today - 1) } else if at > 0 { free.push(noun) }
  }

  record.start_drill(:noun("ikhadi", :c5))
  classes = Set.of(free.map(noun => noun.class))
  step = drill_for(course, record, seed)
  if classes.has(:c5) and classes.size > 1 {
    expect step is some(:pick_classmate(_, choices))
      and choices.size == classes.size
      and choices.all(choice => free.has(choice))
  } else {
    expect step == Exercise.name_class(course.nouns[0])
  }
}

test "the classmate is one of four, and can be in any place" {
  var places = Set<Int>()
  for seed in 0..40 {
    some(:pick_classmate(_, choices)) =
      step_of(starter_course(), :noun("ikhadi", :c5), 0, u8(seed)) else panic("it has classmates")
    expect choices.size == 4
    places.add(choices.find_where(choice => choice.class == :c5) else panic("one is right"))
  }

  expect places.size == 4
}

test "a noun with no classmate, or with only classmates, is asked for its class instead" {
  other = each("isiguli", "iphasela")
  nouns = starter_course().nouns.filter(noun => noun.word == "ikhadi" or noun.word == other)
  expect step_of(Course { ..starter_course(), nouns }, :noun("ikhadi", :c5), 0, 1)
    is some(:name_class(_))
}

test "a form's drill changes its frame at each step, if it can" {
  var record = Record()
  record.start_drill(:form(:c5, :possessive))
  course = starter_course()
  var dealer = Dealer(course, record, today, 3)
  for _ in 0..50 {
    some(:fill_in(sentence, _)) = dealer.deal_drill() else panic("it can be drilled")
    expect sentence.frame != dealer.previous?.frame and sentence.noun != dealer.previous?.noun
    dealer.previous = sentence
  }
}

test "a noun's drill then has a sentence that tells its class apart, and ends by asking" (
  seed: u8,
) {
  weakness = Weakness.noun("umyalezo", :c3)
  expect step_of(starter_course(), weakness, 0, seed) is some(:pick_classmate(_, _))
  expect step_of(starter_course(), weakness, 1, seed) is some(:repair(swap))
    and swap.after.noun.word == "umyalezo"
    and swap.after.frame.pattern.links.has(:object)

  expect step_of(starter_course(), weakness, 2, seed) is some(:name_class(_))
}

test "the classmate is offered beside the class that the noun was taken for" (seed: u8) {
  var record = Record()
  question = starter_noun("umbuzo")
  answers = [Answer { link: :subject, spelling: "u" }, Answer { link: :object, spelling: "m" }]
  _ = record.mark_sentence(starter_course().concords, question, answers, today)
  expect drill_for(starter_course(), record, seed) is some(:pick_classmate(_, choices))
    and choices.any(choice => choice.class == :c1)
}

test "each form can be drilled, in a sentence that uses it" {
  (class, link) = (each(Class.all), each(Link.all))
  expect step_of(starter_course(), :form(class, link), 0, 1) is some(:fill_in(sentence, asked))
    and asked == link
    and sentence.noun.class == class
    and sentence.frame.pattern.links.has(link)
}

test "a noun isn't drilled once it's unapproved, removed or moved to another class" {
  expect step_of(course_without([0], []), :noun("umphathi", :c1), 2, 1) is none
  expect step_of(starter_course(), :noun("inja", :c9), 2, 1) is none
  expect step_of(starter_course(), :noun("umphathi", :c3), 0, 1) is none
}

test "a file of tables with a damaged byte is refused, or else can be practiced" (
  at: u16,
  letter: u8,
) {
  var bytes = json.encode(starter_course()).into_bytes()
  bytes[Int(at) % bytes.size] = letter
  course = json.try_decode<Course>(bytes.utf8_lossy()) else return
  var record = Record()
  swap = swap_for(course, record, at) else panic("one byte can't spoil every frame")
  unrepaired = swap.before.frame.pattern.links.map(link => Answer {
    link,
    spelling: course.concords.form(swap.before.noun.class, link),
  })

  expect record.mark_sentence(course.concords, swap.after.noun, unrepaired, today).verdict
    is :wrong_class(_)
  expect drill_for(course, record, at) is not none
}

test "a noun's recall is its drill's sentence, and a form's is its drill's fill-in" (
  nouns: List<u8>,
  frames: List<u8>,
  seed: u8,
) {
  (course, record) = (course_without(nouns, frames), Record())
  for weakness in [Weakness.noun("umyalezo", :c3), :form(:c5, :object)] {
    var dealer = Dealer(course, record, today, seed)
    expect dealer.deal_recall(weakness) == step_of(course, weakness, 1, seed)
  }
}
