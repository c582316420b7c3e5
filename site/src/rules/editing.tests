import ./starter_course { starter_course }

test "a removed or renamed noun leaves no pairings behind under its old word" {
  var course = starter_course()
  money = course.noun("imali") else panic("it's a starter noun")
  remove_noun(edit course, "ikhadi")
  save_noun(edit course, noun_entry(course, "imali"), Noun { ..money, word: "inkokhelo" }, [])
  expect course.frames.all(frame => not frame.nouns.has("ikhadi") and not frame.nouns.has("imali"))
}

test "a noun that was removed while its form was open comes back only as a new one" {
  var course = starter_course()
  money = course.noun("imali") else panic("it's a starter noun")
  seen = noun_entry(course, "imali")
  remove_noun(edit course, "imali")
  expect save_noun(edit course, seen, money, []) fails :changed_elsewhere
  save_noun(edit course, none, money, [course.frames[1].pattern.text])
  expect course.nouns.last() == money and course.sentences_with(money).size == 1
}
