import icons { Icon }
import ../request
import ../rules/draft { Draft, MoveDraft }
import ../rules/person { PersonId }

pub view MoveList(edit moves: List<MoveDraft>, owner: PersonId?) {
  live companions = request.family.people.filter(it => it.is_leaving() and it.id != owner)

  fn add_move() {
    day_after = @moves.last()?.last?.plus_days(1)
    @moves.push(MoveDraft { first: day_after })
  }

  if @moves == [MoveDraft {}] and not @companions.is_empty() {
    <div class="row">
      for companion in @companions {
        <button type="button" class="small" on.click={@moves = Draft.from(companion).moves}>
          <Icon name={icons.users}/>
          "Moving with {companion.names.full()}"
        </button>
      }
    </div>
  }

  for at, _ in @moves key at {
    <fieldset class="move-fields">
      <legend>"New address {at + 1}"</legend>
      <MoveFields move={edit @moves[at]}/>
      if @moves.size > 1 {
        <button
          type="button"
          class="ghost icon small"
          aria-label="Remove new address {at + 1}"
          on.click={_ = @moves.remove(at)}
        >
          <Icon name={icons.x}/>
        </button>
      }
    </fieldset>
  }

  <div>
    <button type="button" class="small" on.click={add_move()}>
      <Icon name={icons.plus}/>
      "Add a later address"
    </button>
  </div>
}

view MoveFields(edit move: MoveDraft) {
  <label>
    "New street" <input name="street" autocomplete="off" value={edit @move.address.street}/>
  </label>
  <label>
    "New town and postal code"
    <input name="town" autocomplete="off" value={edit @move.address.town}/>
  </label>
  <label>"First day" <input name="first" type="date" value={edit @move.first}/></label>
  <label>
    "Last day, unless it's for good" <input name="last" type="date" value={edit @move.last}/>
  </label>
}
