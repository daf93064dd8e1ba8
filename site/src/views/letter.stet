import icons { Icon }
import ../rules/address { Address }
import ../rules/envelope { Outcome }
import ../rules/samples { Kind }

// A picture of an envelope, marked as the post office would mark it. It's sized by its font.
pub view Letter(line: Str, kind: Kind, home: Address, outcome: Outcome, is_stacked: Bool = false) {
  <span class="letter kind-{kind.name}" class.stacked={is_stacked}>
    <span class="kind">{kind.label}</span>
    <span class="stamp" aria-hidden="true"><StampPicture kind={kind}/></span>
    <span class="addressee">{line}</span>
    match outcome {
      :forwarded(address) => {
        <span class="sticker">
          <b>"Forward to " {address.street}</b>
          <span>{address.town}</span>
        </span>
      }
      :stays | :unsettled => {
        <span class="old-address">
          <span>{home.street}</span>
          <span>{home.town}</span>
        </span>
      }
    }
    if outcome is :unsettled { <span class="query">"Whose?"</span> }
  </span>
}

view StampPicture(kind: Kind) {
  match kind {
    :full => <Icon name={icons.bird}/>
    :initials => <Icon name={icons.feather}/>
    :title => <Icon name={icons.landmark}/>
    :former => <Icon name={icons.sailboat}/>
    :business => <Icon name={icons.store}/>
    :joint => <Icon name={icons.flower}/>
    :family => <Icon name={icons.trees}/>
    :own => <Icon name={icons.pen_tool}/>
  }
}
