import ../rules/address { Address }
import ./letter { Letter }

const home = Address { street: "14 Alder Lane", town: "Keene, NH 03431" }
const harbor = Address { street: "8 Harbor Row", town: "Portland, ME 04101" }

pub view Welcome(on.example) {
  <section class="welcome">
    <div class="pitch">
      <h2>"Julia is moving. James isn't. Who gets the letter for J.\u{a0}Okafor?"</h2>
      <p>
        "Forwarding by last name can take the wrong person's mail. List your household below, "
        "see where sample envelopes would go, and settle the doubtful ones before a real one "
        "goes astray."
      </p>
      <button on.click={on.example()}>"Try it with the Okafor family"</button>
    </div>
    <div class="fan" aria-hidden="true">
      <div><Letter line="Mr. James Okafor" kind={:title} home={home} outcome={:stays}/></div>
      <div>
        <Letter line="Julia Brandt" kind={:former} home={home} outcome={:forwarded(harbor)}/>
      </div>
      <div><Letter line="J. Okafor" kind={:initials} home={home} outcome={:unsettled}/></div>
    </div>
  </section>
}
