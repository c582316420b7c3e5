// Deals the exercises that are about one weakness: the steps of its drill, and its recalls.
part of dealer

const max_choices = 4

// The next step of her drill. It's none if she has none, or if the tables no longer allow it.
pub fn Dealer.deal_drill(edit self) -> Exercise? {
  claim (result is not none)
    == (@record.drill is some(drill) and can_drill(@course, drill.weakness))
  claim if result is some(exercise) and @record.drill is some(drill) {
    is_drill_of(@course, drill.weakness, exercise)
  }

  claim if result is some(exercise) { spares_due_nouns(@course, @record, @today, exercise) }

  // A sentence can't finish a drill, so she would be stuck on one at the last step.
  claim if result is some(:repair(_)) { @record.drill?.steps_done == 1 }

  drill = try @record.drill
  if not can_drill(@course, drill.weakness) { return none }
  match drill.weakness {
    :noun(word, _) => @noun_step(try @course.noun(word), drill.steps_done)
    :form(class, link) => @fill_in(class, link)
  }
}

// A noun's recall is a sentence to repair, and a form's is a fill-in.
pub fn Dealer.deal_recall(edit self, weakness: Weakness) -> Exercise? {
  claim (result is not none) == can_drill(@course, weakness)
  claim if result is some(exercise) {
    is_drill_of(@course, weakness, exercise) and exercise is not :pick_classmate(_, _)
  }

  claim if result is some(:name_class(noun)) { has_no_swap(@course, noun) }
  claim if result is some(exercise) { spares_due_nouns(@course, @record, @today, exercise) }

  if not can_drill(@course, weakness) { return none }
  match weakness {
    :noun(word, _) => @sentence_for(try @course.noun(word))
    :form(class, link) => @fill_in(class, link)
  }
}

// She picks out another noun of the class, uses the noun in a sentence, and then names its class.
// If too few nouns are left to pick from, she names the class there too.
fn Dealer.noun_step(edit self, noun: Noun, steps_done: Int) -> Exercise {
  proved require is_approved_in(@course, noun)
  claim is_drill_of(@course, membership_of(noun), result)
  claim spares_due_nouns(@course, @record, @today, result)
  claim if result is :repair(_) { steps_done == 1 }
  claim if steps_done == 1 and result is not :repair(_) {
    result == :name_class(noun) and has_no_swap(@course, noun)
  }

  if steps_done == 0 and @classmate_choices(noun) is some(choices) {
    return :pick_classmate(noun, choices)
  }

  if steps_done == 1 { @sentence_for(noun) } else { :name_class(noun) }
}

// The best sentence is the one that the fewest other classes would fit. If there's no swap into the
// noun, she names its class.
fn Dealer.sentence_for(edit self, noun: Noun) -> Exercise {
  proved require is_approved_in(@course, noun)
  claim is_drill_of(@course, membership_of(noun), result)
  claim spares_due_nouns(@course, @record, @today, result)
  claim if result is not :repair(_) { result == :name_class(noun) and has_no_swap(@course, noun) }

  sentences = @shuffled(@course.sentences_with(noun)).sorted_by(
    sentence => Class.all.count(
      class => reads_alike(@course.concords, sentence.frame, noun.class, class)
    )
  )

  if @first_swap(sentences) is some(swap) { :repair(swap) } else { :name_class(noun) }
}

// If it can, it has a noun that isn't due, and then another frame and noun than the previous ones.
fn Dealer.fill_in(edit self, class: Class, link: Link) -> Exercise? {
  sentences = @shuffled(sentences_using(@course, class, link))
  sentence = try sentences.min_by(
    sentence => (
      @record.is_due(membership_of(sentence.noun), @today),
      @repeats_frame(sentence),
      @repeats_noun(sentence.noun),
    )
  )

  :fill_in(sentence, link)
}

// One noun from this noun's class, among nouns from other classes. The classes that she has
// mistaken it for are offered first, since those are the ones that she has to tell it from.
fn Dealer.classmate_choices(edit self, noun: Noun) -> List<Noun>? {
  claim if result is some(offered) { has_one_classmate(@course, noun, offered) }
  claim if result is some(offered) {
    every choice in offered { not awaits_recall(@record, choice, @today) }
  }

  others = @course.nouns.filter(
    other => other.is_approved
      and other.word != noun.word
      and not @record.is_due(membership_of(other), @today)
  )
  var choices: List<Noun> = [try @rng.choice(others.filter(other => other.class == noun.class))]
  decoys = @shuffled(others).sorted_by(other => not was_mistaken_for(@record, noun, other.class))
  for other in decoys {
    invariant choices.size <= 4 and choices.count(choice => choice.class == noun.class) == 1
    invariant every choice in choices {
      is_approved_in(@course, choice)
        and choice.word != noun.word
        and not awaits_recall(@record, choice, @today)
    }

    if choices.size < max_choices and choices.all(chosen => chosen.class != other.class) {
      choices.push(other)
    }
  }

  if choices.size < 2 { return none }
  @shuffled(choices)
}

fn was_mistaken_for(record: Record, noun: Noun, class: Class) -> Bool {
  record.mixups.any((mixup, _) => mixup.word == noun.word and mixup.followed.has(class))
}
