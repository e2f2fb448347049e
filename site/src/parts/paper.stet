// A ticket as it's printed.
import locale
import ../rules/comparison
import ../rules/lease
import ../rules/runs { SoundRun }
import ../rules/tickets { Ticket }
import ../rules/worksheet
import ./comparisons { Comparisons }
import ./sheet { Boxes, Caution, Entry, FinePrint, Masthead, Note, RunningTitle, Sheet, Stamp }

pub view Paper(ticket: Ticket, previous: Ticket?, is_practice: Bool) {
  mark = if is_practice { tickets.practice_mark } else { "" }

  <Sheet>
    <Heading ticket={ticket} mark={mark}/>
    <Note label="Voided because" text={ticket.void_reason else ""}/>
    <Readings ticket={ticket} expected_seal={tickets.seal_after(previous, ticket.run.tank)}/>
    <Calculation run={ticket.corrected_run()}/>
    if ticket.is_corrected() { <Corrections ticket={ticket}/> }
    if previous is some(before) {
      <h2>"Compared with " <a href="/tickets/{before.number}">"ticket {before.number}"</a></h2>
      <Comparisons rows={comparison.compare(before.run, comparison.arrival_of(ticket.run))}/>
      if ticket.is_corrected() {
        <FinePrint>"Tickets are compared by the figures that were first written."</FinePrint>
      }
    } else {
      <FinePrint>"This tank had no earlier ticket to compare with."</FinePrint>
    }
    // Long notes can push the signatures onto a sheet of their own, so this says what's signed.
    <footer>
      <RunningTitle class="signed-for" kind="Run ticket" serial="{ticket.number}" mark={mark}/>
      <p>"Pumper: {ticket.run.pumper}"</p>
      <p>"Driver: {ticket.run.driver}"</p>
    </footer>
  </Sheet>
}

view Heading(ticket: Ticket, mark: Str) {
  <Masthead kind="Run ticket" serial="{ticket.number}" mark={mark}>
    if ticket.is_corrected() { <strong class="corrected">"Corrected"</strong> }
    <Stamp label={ticket.status().label} name={ticket.status().name}/>
  </Masthead>
  <Boxes>
    <Entry label="Seller" text={lease.operator}/>
    <Entry label="Buyer" text={lease.buyer}/>
    <Entry label="Date" text={locale.date(ticket.run.day)}/>
    <Entry label="Lease" text={lease.name}/>
    <Entry label="Tank" text="{ticket.run.tank.number}, {ticket.run.tank.build}"/>
    <Entry label="Sediment limit" text="{lease.sediment_limit}%"/>
  </Boxes>
}

view Readings(ticket: Ticket, expected_seal: Str) {
  run = ticket.run
  first_written = if ticket.is_corrected() { ", first written {run.sediment}%" } else { "" }

  <h2>"Readings and seals"</h2>
  <Boxes>
    <Entry label="Opening gauge" text="{run.opening}"/>
    <Entry
      label="Closing gauge"
      text={if run.outcome is :accepted(closing) { "{closing}" } else { "Not loaded" }}
    />
    <Entry label="Sediment and water" text="{ticket.sediment()}%{first_written}"/>
    <Entry label="Seal expected" text={expected_seal}/>
    <Entry
      label={if run.seals.fitted is none { "Seal found" } else { "Seal removed" }}
      text={run.seals.found}
    />
    <Entry
      label="Seal fitted"
      text={if run.seals.fitted is some(seal) { "{seal}" } else { "None, left uncut" }}
    />
  </Boxes>
  if comparison.loading_warning_of(run) is some(warning) {
    <Caution text={warning}/>
  }
  if run.outcome is :rejected(reason) { <Note label="Rejected because" text={reason}/> }
  <Note label="Why the seal differs" text={run.seals.explanation else ""}/>
  <Note label="Remarks" text={run.remarks}/>
}

view Calculation(run: SoundRun) {
  <h2>"Calculation"</h2>
  <ol class="worksheet">
    for line in worksheet.lines(run) {
      <li>
        <span class="step">{line.label}</span>
        <span class="working">{line.working}</span>
        <span class="figure">{line.figure}</span>
      </li>
    }
  </ol>
  <FinePrint>
    "Barrels are rounded to a hundredth on each line, with halves going up. "
    "The tables are made up, and aren't for a real sale."
  </FinePrint>
}

view Corrections(ticket: Ticket) {
  <h2>"Corrections"</h2>
  <ol class="corrections">
    for at, line in worksheet.correction_lines(ticket) key at {
      <li>
        "Sediment and water " <b>{line.sediment}</b> ", net barrels " <b>{line.net}</b>
        ". Reason: {line.reason}"
      </li>
    }
  </ol>
}
