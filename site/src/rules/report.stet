// Sums up a learner's record for the progress screen.
import ./classes { Class }
import ./course { Course }
import ./record { Mixup, Record, Standing, Weakness }

pub data WeakSpot { key weakness: Weakness, mistakes: Int, standing: Standing }

// The nouns that were given one class's forms, or forms that several classes share.
pub data Habit { key followed: List<Class>, times: Int, words: List<Text> }

// Those with the most mistakes come first.
pub fn weak_spots(record: Record, course: Course) -> List<WeakSpot> {
  claim every spot in result {
    record.mistakes.get(spot.weakness) == spot.mistakes
      and spot.standing == record.standing(spot.weakness)
  }

  // Only a noun that has left the tables, or its class, is left out.
  claim every weakness, _ in record.mistakes {
    is_gone = weakness is :noun(word, class) and not is_listed(course, word, class)
    (any spot in result { spot.weakness == weakness }) == not is_gone
  }

  var spots = List<WeakSpot>()
  for weakness, mistakes in record.mistakes {
    if weakness is :noun(word, class) and not is_listed(course, word, class) { continue }
    spots.push(WeakSpot { weakness, mistakes, standing: record.standing(weakness) })
  }

  spots.sorted_by(spot => -spot.mistakes)
}

// "Class 1 or 3" is a habit of its own, and is never added to class 1's or to class 3's.
pub fn habits(record: Record, course: Course) -> List<Habit> {
  // Each habit adds up just the mixups that have exactly its classes, and lists just their nouns.
  claim every habit in result {
    is_habit_of(record.mixups.entry_list(), record, course, habit)
  }

  // No mixup that still counts is left out or counted twice, and the commonest habit comes first.
  claim every mixup, _ in record.mixups {
    if still_counts(record, course, mixup) {
      any habit in result { habit.followed == mixup.followed }
    }
  }

  claim every at, habit in result {
    every earlier in result[..at] {
      earlier.followed != habit.followed and earlier.times >= habit.times
    }
  }

  var found = Map<List<Class>, Habit>()
  spec entries = record.mixups.entry_list()
  spec var done = 0
  for mixup, times in record.mixups {
    invariant 0 <= done <= entries.size and _rest.entry_list() == entries[done..]
    invariant every followed, habit in found {
      habit.followed == followed and is_habit_of(entries[..done], record, course, habit)
    }

    invariant every entry in entries[..done] {
      found.has(entry.key.followed) or not still_counts(record, course, entry.key)
    }

    // Each pass takes the next entry. Saying so keeps the proof quick.
    prove entries[done].key == mixup and entries[done].value == times
    prove entries[..done + 1] == entries[..done] + [entries[done]]
    spec done += 1

    if not still_counts(record, course, mixup) { continue }
    blank = Habit { followed: mixup.followed, times: 0, words: [] }
    edit habit = found.get_or_insert(mixup.followed, blank)
    habit.times += times
    habit.words.push(mixup.word)
  }

  found.values().sorted_by(habit => -habit.times)
}

spec fn is_habit_of(
  mixups: [MapEntry<Mixup, Int>],
  record: Record,
  course: Course,
  habit: Habit,
) -> Bool {
  own = mixups.filter(
    entry => entry.key.followed == habit.followed and still_counts(record, course, entry.key)
  )
  own.size > 0
    and habit.times == own.sum(entry => entry.value)
    and habit.words == own.map(entry => entry.key.word)
}

// A mixup is left out once its noun is learned, and while the tables don't have it in that class.
fn still_counts(record: Record, course: Course, mixup: Mixup) -> Bool {
  claim result
    == (record.schedule(:noun(mixup.word, mixup.class)).passed < 3
      and any noun in course.nouns { noun.word == mixup.word and noun.class == mixup.class })

  is_listed(course, mixup.word, mixup.class)
    and record.standing(:noun(mixup.word, mixup.class)) is not :learned
}

fn is_listed(course: Course, word: Str, class: Class) -> Bool {
  claim result == any noun in course.nouns { noun.word == word and noun.class == class }

  course.noun(word)?.class == class
}
