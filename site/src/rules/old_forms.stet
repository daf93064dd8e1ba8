// Reads a form that was saved before choices outlasted edits, which is one without `is_old_form`.
// This isn't a JSON `upgrade`, since that has to be proved not to panic, and this reads every line.
part of household

// Files each choice under its envelope's present key. One with no envelope is dropped, since its
// key doesn't say which line it was for.
pub fn Household.bring_up_to_date(edit self) {
  claim identical(self, Household { ..old self, choices: @choices, is_old_form: false })

  letters = @envelopes()
  old_keys = letters.map(letter => old_key(letter.line, @people))
  var filed = List<Choice>()
  for at, letter in letters {
    choice = @choices.first_where(it => it.question.envelope_key == old_keys[at]) else continue
    question = Question { ..copy choice.question, envelope_key: letter.envelope_key }

    // If an edit had merged two lines, a choice from before it may have been for either.
    if old_keys.count(key => key == old_keys[at]) == 1 or question == question_about(letter) {
      filed.push(Choice(question, choice.answer))
    }
  }

  @choices = filed
  @is_old_form = false
}

fn old_key(line: Str, people: [Person]) -> Text {
  key = addressee.line_key(line)
  if addressee.ignores_comma(line, listing(people)) { "{key}; last name first" } else { key }
}
