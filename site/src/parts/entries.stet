// The form's controls, each of which is tied to a field of the draft.
import ../form/drafts { Field, GaugeFields }
import ../pad
import ../rules/depth { Fraction }

pub view Input(field: Field, ...input) {
  <input
    id="field-{field.name}"
    autocomplete="off"
    value={pad.shown(field)}
    on.input={pad.enter(field, value)}
    aria-invalid={pad.problem(field) is not none}
    aria-describedby="problem-{field.name}"
    ...
  />
}

pub view Problem(field: Field) {
  if pad.problem(field) is some(problem) {
    <p class="problem" id="problem-{field.name}">{problem}</p>
  }
}

pub view Entry(field: Field, label: Str, ...Input) {
  <div>
    <label>{label}<Input field={field} .../></label>
    <Problem field={field}/>
  </div>
}

pub view GaugeEntry(fields: GaugeFields) {
  <div>
    <div class="gauge">
      <label>
        "Feet" <Input field={fields.feet} aria-label="{fields.name} feet" inputmode="numeric"/>
      </label>
      <label>
        "Inches"
        <Input field={fields.inches} aria-label="{fields.name} inches" inputmode="numeric"/>
      </label>
      <label>
        "Fraction"
        <select
          aria-label="{fields.name} fraction"
          value={Fraction.from_name(pad.draft.text(fields.fraction)) else Fraction.zero}
          on.change={pad.enter(fields.fraction, value.name)}
        >
          for fraction in Fraction.all {
            <option value={fraction.name}>
              {if fraction == :zero { "0" } else { fraction.mark }}
            </option>
          }
        </select>
      </label>
      // This has no inputmode, since some phones' number pads have no minus sign.
      <label>
        "Temp. °F" <Input field={fields.temperature} aria-label="{fields.name} temp. °F"/>
      </label>
    </div>
    for field in [fields.feet, fields.inches, fields.temperature] { <Problem field={field}/> }
  </div>
}
