// Which recalls are due, and in what order, of those that the tables can supply.
import ./classes { Link }
import ./course { Course, Sentence }
import ./record { Record, Weakness }
import ./schedule { Day }
import ./supply { can_drill }

// Nouns come first, since a form's recall tells her a noun's class.
pub fn due_recalls(record: Record, course: Course, today: Day) -> List<Weakness> {
  claim every weakness: Weakness {
    result.has(weakness)
      == (record.mistakes.has(weakness)
        and record.schedule(weakness).can_pass_on(today)
        and can_drill(course, weakness))
  }

  claim every at, weakness in result {
    every earlier in result[..at] {
      earlier != weakness and may_precede(record, earlier, weakness)
    }
  }

  record.mistakes.keys()
    .filter(weakness => record.is_due(weakness, today) and can_drill(course, weakness))
    .sorted_by(
      weakness => (weakness is :form(_, _), record.schedule(weakness).due else Int.min_value())
    )
}

// A noun comes before a form, and otherwise the longest overdue, which is one that has no date.
spec fn may_precede(record: Record, one: Weakness, other: Weakness) -> Bool {
  if (one is :noun(_, _)) != (other is :noun(_, _)) { return one is :noun(_, _) }
  since = record.schedule(one).due else return true
  record.schedule(other).due is some(other_since) and since <= other_since
}

// The first day, from today on, that has a recall.
pub fn next_recall_day(record: Record, course: Course, today: Day) -> Day? {
  claim if result is some(next) {
    any weakness, _ in record.mistakes {
      can_drill(course, weakness) and record.schedule(weakness).next_day(today) == next
    }
  }

  claim every weakness, _ in record.mistakes {
    if can_drill(course, weakness) and record.schedule(weakness).next_day(today) is some(own) {
      result is some(next) and next <= own
    }
  }

  record.mistakes.keys()
    .filter(weakness => can_drill(course, weakness))
    .filter_map(weakness => record.schedule(weakness).next_day(today))
    .min()
}

// The links whose forms a fill-in leaves out, since showing one would give its recall away.
pub fn links_to_hide(record: Record, sentence: Sentence, asked: Link, today: Day) -> List<Link> {
  claim every link: Link {
    form = Weakness.form(sentence.noun.class, link)
    result.has(link)
      == (link != asked
        and sentence.frame.pattern.links.has(link)
        and record.mistakes.has(form)
        and record.schedule(form).can_pass_on(today))
  }

  sentence.frame.pattern.links.filter(
    link => link != asked and record.is_due(:form(sentence.noun.class, link), today)
  )
}

// The harm is to show her the answer to a recall that's waiting, whichever tables it comes from.
pub proof fn hides_each_waiting_form(
  record: Record,
  course: Course,
  sentence: Sentence,
  asked: Link,
  today: Day,
) {
  claim every link in sentence.frame.pattern.links {
    if due_recalls(record, course, today).has(:form(sentence.noun.class, link)) {
      link == asked or links_to_hide(record, sentence, asked, today).has(link)
    }
  }
}
