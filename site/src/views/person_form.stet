import unicode
import widgets/combobox
import widgets/dialog
import ../request
import ../rules/draft { Draft, Mistake }
import ../rules/person { Names, Suffix, Title, longest_name }
import ./move_fields { MoveList }
import ./wording

// Nothing changes in the household until the whole form is saved.
pub view PersonForm(start: Draft, on.close) {
  var typed = start
  var was_refused = false

  // A list of names keeps its text until Enter is pressed, so `typed` may not have it yet.
  var was_typed_in = false

  // After one refusal, the message follows the typing, and goes once the mistake is mended.
  live mistake = if @was_refused { @typed.mistake(request.family) } else { none }
  live heading = if start.id is none { "Add a person" } else { "Edit {start.names.full()}" }

  fn save() {
    checked = @typed.to_person(request.family) catch _ {
      @was_refused = true
      return
    }

    if @typed.id is none { request.add_person(checked) } else { request.update_person(checked) }
    on.close()
  }

  action close() {
    skip if running

    if @was_typed_in or @typed != start {
      question = "Discard what you've typed?"
      if not await dialog.confirm(question, accept: "Discard", decline: "Keep editing") { return }
    }

    await on.close()
  }

  <dialog.AlertDialog class="person-form" aria-label={@heading} on.close={close()}>
    <form on.submit={save()} on.input={@was_typed_in = true}>
      <header>
        <h2>{@heading}</h2>
        <div class="segmented" role="group" aria-label="Leaving or staying">
          <button
            type="button"
            aria-pressed={@typed.is_leaving}
            on.click={@typed.is_leaving = true}
          >
            "Leaving"
          </button>
          <button
            type="button"
            aria-pressed={not @typed.is_leaving}
            on.click={@typed.is_leaving = false}
          >
            "Staying"
          </button>
        </div>
      </header>
      <NameFields names={edit @typed.names}/>
      <label><input type="checkbox" checked={edit @typed.is_child}/>"Under 18"</label>
      if @typed.is_leaving { <MoveList moves={edit @typed.moves} owner={@typed.id}/> }
      <footer>
        if @mistake is some(mistake) {
          <p class="alert danger" role="alert">{explain(mistake)}</p>
        }
        <button type="button" on.click={close()}>"Cancel"</button>
        <button class="primary">"Save"</button>
      </footer>
    </form>
  </dialog.AlertDialog>
}

view NameFields(edit names: Names) {
  fn set_title(title: Title, is_used: Bool) {
    @names.titles =
      Title.all.filter(it => if it == title { is_used } else { @names.titles.has(it) })
  }

  <div class="name">
    <label>"First name" <input autofocus autocomplete="off" value={edit @names.first}/></label>
    <label>"Middle name" <input autocomplete="off" value={edit @names.middle}/></label>
    <label>"Last name" <input autocomplete="off" value={edit @names.last}/></label>
    <label>
      "Suffix"
      <select value={edit @names.suffix}>
        <option value="">"None"</option>
        for suffix in Suffix.all { <option value={suffix.name}>{suffix.label}</option> }
      </select>
    </label>
  </div>
  <fieldset class="titles">
    <legend>"Every title that appears on their mail"</legend>
    for title in Title.all {
      <label>
        <input
          type="checkbox"
          checked={@names.titles.has(title)}
          on.change={set_title(title, checked)}
        />
        {title.label}
      </label>
    }
  </fieldset>
  <div class="other-names">
    <NameList id="former-lasts" label="Former last names" values={edit @names.former_lasts}/>
    <NameList
      id="other-firsts"
      label="Nicknames, former first names"
      hint="List a middle name here too, if they go by it."
      values={edit @names.other_firsts}
    />
    <NameList id="businesses" label="Business names" values={edit @names.businesses}/>
    <small class="muted">
      "These are optional. Press Enter after each name, and leave out any commas."
    </small>
  </div>
}

view NameList(id: HtmlName, label: Str, hint: Str = "", edit values: List<Text>) {
  <div class="name-list">
    <label for={id}>{label}</label>
    <combobox.MultiSelect
      id={id}
      aria-describedby={if hint.is_empty() { none } else { "{id}-hint" }}
      allows_custom={true}
      options={[]}
      no_options=""
      chosen={@values.map(name => combobox.Option { value: name, label: name })}
      on.change={@values = value.map(option => option.value)}
    />
    if not hint.is_empty() { <small id="{id}-hint" class="muted">{hint}</small> }
  </div>
}

fn explain(mistake: Mistake) -> Text {
  match mistake {
    :no_name => "Give a first name and a last name."
    :title_in_first_name =>
      "The first name begins with a title. Take it out, and tick the title instead."
    :not_a_name(text) => "“{text}” isn't a name by itself. Remove it, or write the name in full."
    :too_long(name) => {
      start = unicode.first_graphemes(name, 20)
      "A name can have up to {longest_name} characters. Shorten the one that begins “{start}”."
    }
    :already_listed(name) => {
      advice =
        "Add the address to that person, or tell two people apart by a middle name or a suffix."
      "{name} is already on the form. {advice}"
    }
    :no_address(at) => "New address {at + 1} needs a street and a town."
    :old_address(at) => "New address {at + 1} is the same as the old address."
    :no_start(at) => "New address {at + 1} needs a first day."
    :short_year(at) => "New address {at + 1} needs all four digits of its year."
    :ends_too_soon(at) => "New address {at + 1} ends before it starts."
    :overlap(earlier, later, day) => {
      clash = "New addresses {earlier + 1} and {later + 1} both cover {wording.date(day)}."
      "{clash} Mail can only go to one place, so end one before the other starts."
    }
  }
}
