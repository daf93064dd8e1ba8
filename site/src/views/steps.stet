import icons { Icon }
import widgets/tabs
import ../request
import ./application_step { ApplicationStep }
import ./choices_step { ChoicesStep }
import ./household_step { HouseholdStep }
import ./sorting_step { SortingStep }

table Step    | label: Str    | invitation: Str {
  household   | "Household"   | "List the household"
  sorting     | "Envelopes"   | "Test it on sample envelopes"
  choices     | "Choices"     | "Settle the doubtful names"
  application | "Application" | "Get the application"
}

pub view Steps() {
  var chosen = Step.household

  // The later steps have nothing to show until someone is listed.
  live has_people = not request.family.people.is_empty()
  live step = if @has_people { @chosen } else { Step.household }

  task start_again {
    run while not @has_people

    @chosen = :household
  }

  fn go_to(next: Step) {
    @chosen = next
    Window.focus("steps-top")
  }

  <div id="steps-top" class="screen-only" tabindex="-1">
    <tabs.Tabs
      id="steps"
      class="steps"
      aria-label="Steps"
      items={Step.all}
      selected={@step}
      disabled={if @has_people { [] } else { Step.all[1..].map(it => Int(it)) }}
      on.select={@chosen = value}
    >
      view label(item) {
        <span class="step-number" aria-hidden="true">{Int(item) + 1}</span>
        {item.label}
        if item == :choices and not request.unsettled.is_empty() {
          <span class="badge danger" aria-hidden="true">{request.unsettled.size}</span>
        }
      }
    </tabs.Tabs>
  </div>
  <tabs.Panel id="steps" class="panel">
    match @step {
      :household => <HouseholdStep/>
      :sorting => <SortingStep/>
      :choices => <ChoicesStep/>
      :application => <ApplicationStep/>
    }
    if @has_people and Step.all.get(Int(@step) + 1) is some(next) {
      <button class="primary onward screen-only" on.click={go_to(next)}>
        {next.invitation}
        <Icon name={icons.arrow_right}/>
      </button>
    }
  </tabs.Panel>
}
