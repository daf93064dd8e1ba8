import ../request
import ../rules/envelope { Envelope, Outcome }
import ../rules/schedule
import ./choice { ChoiceOptions, UndoChoice }
import ./letter { Letter }
import ./wording

pub view ChoicesStep() {
  // A settled name keeps its place, so that a second click can't land on the next one.
  live doubtful = request.letters.filter(letter => schedule.is_doubtful(letter))
  live left = request.unsettled.size

  <div class="summary">
    <hgroup>
      <h2 aria-live="polite">
        if @doubtful.is_empty() {
          "No name is in doubt"
        } else if @left == 0 {
          "Every name is settled"
        } else {
          "{@left} of {@doubtful.size.with_noun("name", "names")} still to settle"
        }
      </h2>
      <p>
        if @doubtful.is_empty() {
          "No sample envelope could be for people at two different addresses."
        } else {
          "On some dates, each of these could be for people at different addresses."
        }
      </p>
    </hgroup>
    if not @doubtful.is_empty() {
      <button disabled={@left == 0} on.click={request.keep_the_rest()}>
        "Leave the rest at the old address"
      </button>
      <progress
        aria-label="Names settled"
        max={@doubtful.size}
        value={@doubtful.size - @left}
      ></progress>
    }
  </div>
  for at, letter in @doubtful { <Question letter={letter} group="choice-{at}"/> }
}

view Question(letter: Envelope, group: HtmlName) {
  // The picture shows the first thing that happens to it.
  live outcome = schedule.stages(letter).first_where(it => it.outcome != :stays)?.outcome

  <article class="card question" class.open={letter.answer is none}>
    <div class="picture">
      <Letter
        line={letter.line}
        kind={letter.kind}
        home={request.family.home}
        outcome={@outcome else Outcome.stays}
      />
    </div>
    <div class="answers">
      <div class="meaning">
        <p>{wording.meaning(letter)}</p>
        <UndoChoice letter={letter}/>
      </div>
      <ChoiceOptions letter={letter} group={group}/>
    </div>
  </article>
}
