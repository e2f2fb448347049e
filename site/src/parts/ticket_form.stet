// The form, in the order that the work is done at the tank.
import ../form/drafts
import ../office
import ../pad
import ../rules/lease
import ./entries { Entry, GaugeEntry }

pub view TicketForm() {
  // The browser's own check of the date would get in first, and say that the year 1000 will do.
  <form
    id="ticket-form"
    novalidate
    class="card"
    on.submit={pad.issue()}
    on.keydown={
      // An issued ticket can't be edited, so Enter doesn't issue one, whatever is held with it.
      // A button in the form stops its keys from coming here, so that Enter still presses it.
      if event.key == "Enter" { event.prevent_default() }
    }
  >
    <Step title="Gauge the tank" hint="Read the tape to the nearest quarter inch, before loading.">
      <GaugeEntry fields={drafts.opening}/>
    </Step>
    <SedimentStep/>
    if not pad.draft.is_rejected {
      <Step title="Load, and gauge again" hint="Read the tape once the valve is shut.">
        <GaugeEntry fields={drafts.closing}/>
        if pad.reviewed.loading_warning is some(warning) { <p class="caution">{warning}</p> }
      </Step>
    }
    <SealStep/>
    <SigningStep/>
  </form>
}

view Step(title: Str, hint: Str, children: view()) {
  <section class="step">
    <hgroup><h2>{title}</h2><p>{hint}</p></hgroup>
    children()
  </section>
}

view SedimentStep() {
  <Step
    title="Test the sample"
    hint="{lease.buyer} takes oil with up to {lease.sediment_limit}% sediment and water."
  >
    <div class="fields">
      <Entry field={:sediment} label="Sediment and water, %" class="reading" inputmode="decimal"/>
      <fieldset class="outcome">
        <legend>"This load is"</legend>
        <OutcomeChoice label="Accepted" is_rejected={false}/>
        <OutcomeChoice label="Rejected" is_rejected={true}/>
      </fieldset>
    </div>
    if pad.draft.is_rejected {
      <Entry field={:rejection_reason} label="Why was it rejected?"/>
      if not pad.draft.text(:closing_feet).is_blank() {
        <p class="caution">
          "The ticket will say that the oil stayed in the tank, and leave out your closing gauge."
        </p>
      }
    } else if pad.is_too_wet {
      <button
        type="button"
        class="danger"
        on.click={pad.reject_as_too_wet()}
        on.keydown={event.stop_propagation()}
      >
        "Reject this load"
      </button>
    }
  </Step>
}

view OutcomeChoice(label: Str, is_rejected: Bool) {
  <label>
    <input
      type="radio"
      name="outcome"
      checked={pad.draft.is_rejected == is_rejected}
      on.change={pad.choose_outcome(is_rejected)}
    />
    {label}
  </label>
}

view SealStep() {
  (found, fitted) = if pad.draft.is_rejected {
    ("Seal found", "Seal fitted, if it was cut")
  } else {
    ("Seal removed", "Seal fitted")
  }

  <Step
    title="Record the seals"
    hint="Copy each number from the seal itself. The book expects {pad.expected_seal}."
  >
    <div class="fields">
      <Entry field={:seal_found} label={found} class="reading"/>
      <Entry field={:seal_fitted} label={fitted} class="reading"/>
    </div>
    <OtherTankCaution/>
    if pad.needs_explanation {
      <div class="mismatch">
        <p role="alert">
          "That isn't seal {pad.expected_seal}, so the valve may have been opened since it was sealed."
        </p>
        <Entry field={:explanation} label="Why does the seal differ?"/>
      </div>
    }
  </Step>
}

// This doesn't stop a ticket, since any seal may be found.
view OtherTankCaution() {
  found = pad.reviewed.arrival.seal else return
  tank = office.book.tank_sealed_by(found) else return

  if tank != pad.draft.tank and pad.needs_explanation {
    <p class="caution">"That seal was recorded on {tank.title()}. Is the right tank chosen?"</p>
  }
}

view SigningStep() {
  <Step
    title="Sign it"
    hint="Once it's issued, a ticket can be voided, but only its sediment can be corrected."
  >
    <div class="fields">
      <Entry field={:day} label="Date" type="date"/>
      <Entry field={:pumper} label="Pumper"/>
      <Entry field={:driver} label="Driver"/>
    </div>
    <Entry field={:remarks} label="Remarks, if any"/>
  </Step>
}
