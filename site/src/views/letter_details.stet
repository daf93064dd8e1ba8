import widgets/dialog
import ../request
import ../rules/days { Day }
import ../rules/envelope { Envelope }
import ../rules/schedule
import ./choice { ChoiceOptions, UndoChoice }
import ./letter { Letter }
import ./wording

pub view LetterDetails(letter: Envelope, day: Day, on.close) {
  live covered_for = request.covered_for(letter)

  fn remove() {
    request.remove_line(letter.line)
    on.close()
  }

  <dialog.Dialog class="details" aria-label="Envelope for {letter.line}" on.close={on.close()}>
    <div class="top" tabindex="-1" autofocus>
      <div class="picture">
        <Letter
          line={letter.line}
          kind={letter.kind}
          home={request.family.home}
          outcome={letter.outcome(day)}
        />
      </div>
      <div class="stack">
        <p class="meaning">{wording.meaning(letter)}</p>
        <p class="coverage">
          if @covered_for is some(leaver) {
            "The rule for {leaver.names.full()} covers it."
          } else {
            "No rule covers it."
          }
        </p>
        if letter.has_stranger {
          <p class="muted">
            "If someone here goes by that name, add it to their details under Household."
          </p>
        }
        <ul>
          for stage in schedule.stages(letter) key stage.period.first {
            <li aria-current={if stage.period.has(day) { "date" } else { "false" }}>
              <small>{wording.dates(stage.period)}</small>
              <span>{wording.outcome(stage.outcome)}</span>
            </li>
          }
        </ul>
      </div>
    </div>
    if schedule.is_doubtful(letter) { <ChoiceOptions letter={letter} group="details"/> }
    <div class="row">
      if letter.kind == :own {
        <button class="ghost" on.click={remove()}>"Remove this envelope"</button>
      }
      <UndoChoice letter={letter}/>
      <button class="primary end" on.click={on.close()}>"Done"</button>
    </div>
  </dialog.Dialog>
}
