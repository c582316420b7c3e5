// Sums up a learner's record for the progress screen.
import ./classes { Class }
import ./course { Course }
import ./record { Record, Weakness }

pub data WeakSpot { key weakness: Weakness, mistakes: Int, is_mended: Bool }

// The nouns that were given one class's forms, or forms that several classes share.
pub data Habit { key followed: List<Class>, times: Int, words: List<Text> }

// Those that are still weak come first, and then those with the most mistakes.
pub fn weak_spots(record: Record, course: Course) -> List<WeakSpot> {
  var spots = List<WeakSpot>()
  for weakness, mistakes in record.mistakes {
    if weakness is :noun(word, class) and not is_listed(course, word, class) { continue }
    spots.push(WeakSpot { weakness, mistakes, is_mended: record.mended.has(weakness) })
  }

  spots.sorted_by(spot => (spot.is_mended, -spot.mistakes))
}

// "Class 1 or 3" is a habit of its own, and is never added to class 1's or to class 3's.
pub fn habits(record: Record, course: Course) -> List<Habit> {
  var found = Map<List<Class>, Habit>()
  for mixup, times in record.mixups {
    if not is_listed(course, mixup.word, mixup.class) { continue }
    blank = Habit { followed: mixup.followed, times: 0, words: [] }
    edit habit = found.get_or_insert(mixup.followed, blank)
    habit.times += times
    habit.words.push(mixup.word)
  }

  found.values().sorted_by(habit => -habit.times)
}

fn is_listed(course: Course, word: Str, class: Class) -> Bool { course.noun(word)?.class == class }
