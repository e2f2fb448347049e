// The controls that are tied to a field of a draft, whether it's a ticket's or a month's.
import time { YearMonth }
import ../form/drafts { Field, GaugeFields }
import ../form/gaugings
import ../month_pad
import ../pad
import ../rules/depth { Fraction }
import ../rules/tanks { Tank }

pub type Form = ticket | month(YearMonth, Tank)

fn Form.shown(self, field: Field) -> Text {
  match self {
    :ticket => pad.shown(field)
    :month(month, tank) => month_pad.draft(month, tank).text(field)
  }
}

fn Form.problem(self, field: Field) -> Text? {
  match self {
    :ticket => pad.problem(field)
    :month(month, tank) => month_pad.problem(month, tank, field)
  }
}

fn Form.enter(self, field: Field, text: Str) {
  match self {
    :ticket => pad.enter(field, text)
    :month(month, tank) => month_pad.enter(month, tank, field, text)
  }
}

fn Form.id(self, field: Field) -> Text {
  match self {
    :ticket => "{field.name}"
    :month(_, tank) => "{tank.name}-{field.name}"
  }
}

fn Form.name_of(self, fields: GaugeFields) -> Text {
  match self {
    :ticket => fields.name
    :month(_, tank) => "{tank.title()} {gaugings.moment_of(fields)}"
  }
}

pub view Input(field: Field, form: Form = :ticket, ...input) {
  <input
    id="field-{form.id(field)}"
    autocomplete="off"
    value={form.shown(field)}
    on.input={form.enter(field, value)}
    aria-invalid={form.problem(field) is not none}
    aria-describedby="problem-{form.id(field)}"
    ...
  />
}

pub view Problem(field: Field, form: Form = :ticket) {
  if form.problem(field) is some(problem) {
    <p class="problem" id="problem-{form.id(field)}">{problem}</p>
  }
}

pub view Entry(field: Field, label: Str, ...Input) {
  <div>
    <label>{label}<Input field={field} .../></label>
    <Problem field={field}/>
  </div>
}

pub view GaugeEntry(fields: GaugeFields, form: Form = :ticket) {
  name = form.name_of(fields)

  <div>
    <div class="gauge">
      <label>
        "Feet" <Input field={fields.feet} form={form} aria-label="{name} feet" inputmode="numeric"/>
      </label>
      <label>
        "Inches"
        <Input field={fields.inches} form={form} aria-label="{name} inches" inputmode="numeric"/>
      </label>
      <label>
        "Fraction"
        <select
          aria-label="{name} fraction"
          value={Fraction.from_name(form.shown(fields.fraction)) else Fraction.zero}
          on.change={form.enter(fields.fraction, value.name)}
        >
          for fraction in Fraction.all {
            <option value={fraction.name}>
              {if fraction == :zero { "0" } else { fraction.mark }}
            </option>
          }
        </select>
      </label>
      // This has no inputmode, since some phones' number pads have no minus sign.
      <label>
        "Temp. °F" <Input field={fields.temperature} form={form} aria-label="{name} temp. °F"/>
      </label>
    </div>
    for field in [fields.feet, fields.inches, fields.temperature] {
      <Problem field={field} form={form}/>
    }
  </div>
}
