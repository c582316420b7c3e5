// Deals the round's sentences, some of which review a weakness.
part of dealer

// One sentence in this many goes back to a weakness that's still open.
const review_one_in = 3

// A sentence for the round. If it can, it has another noun and another frame than the previous one.
pub fn Dealer.deal_swap(edit self) -> Swap? {
  claim if result is some(swap) { is_fair(@course, swap) }
  claim if result is some(swap) { spares_due_nouns(@course, @record, @today, :repair(swap)) }
  claim if result is none {
    every swap: Swap { not is_fair(@course, swap) }
  }

  is_review = @rng.below(review_one_in) == 0
  if is_review and @review_swap() is some(swap) { return swap }

  openings = openings_in(@course)
  nouns = @shuffled(@course.nouns).sorted_by(noun => @repeats_noun(noun))
  for at, noun in nouns {
    invariant every swap: Swap {
      not (is_fair(@course, swap) and nouns[..at].has(swap.after.noun))
    }

    sentences =
      @shuffled(swappable_sentences(openings, noun)).sorted_by(sentence => @repeats_frame(sentence))

    if @first_swap(sentences) is some(swap) { return swap }
  }

  none
}

// A sentence with a noun or a form that's still open, and if it can, with both. It never has the
// previous noun.
fn Dealer.review_swap(edit self) -> Swap? {
  claim if result is some(swap) {
    is_fair(@course, swap) and has_open_weakness(@record, swap.after)
  }

  claim if result is some(swap) { spares_due_nouns(@course, @record, @today, :repair(swap)) }

  claim if result is none {
    every swap: Swap {
      if is_fair(@course, swap) and has_open_weakness(@record, swap.after) {
        swap.after.noun.word == @previous?.noun.word
      }
    }
  }

  openings = openings_in(@course)
  nouns = @shuffled(@course.nouns)
  for at, noun in nouns {
    invariant every swap: Swap {
      if is_fair(@course, swap)
          and has_open_weakness(@record, swap.after)
          and nouns[..at].has(swap.after.noun) {
        swap.after.noun.word == @previous?.noun.word
      }
    }

    if @repeats_noun(noun) or not needs_review(@record, noun) { continue }
    missed = swappable_sentences(openings, noun)
      .filter(sentence => @record.is_open(membership_of(noun)) or has_open_form(@record, sentence))

    sentences = @shuffled(missed)
      .sorted_by(sentence => (not has_open_form(@record, sentence), @repeats_frame(sentence)))

    if @first_swap(sentences) is some(swap) { return swap }
  }

  none
}

fn needs_review(record: Record, noun: Noun) -> Bool {
  record.is_open(membership_of(noun))
    or Link.all.any(link => record.is_open(:form(noun.class, link)))
}

fn has_open_form(record: Record, sentence: Sentence) -> Bool {
  sentence.frame.pattern.links.any(link => record.is_open(:form(sentence.noun.class, link)))
}
