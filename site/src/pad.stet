// The ticket that's being written. Loading a truck takes a while, so the draft is saved at each
// key. Every tab shares it, and so none is left with a copy that could be issued again.
import json
import router
import storage
import widgets/dialog
import widgets/toasts
import ./calendar
import ./form/drafts { Draft, Field, MadeUp }
import ./form/review { Review }
import ./office
import ./rules/lease
import ./rules/tanks { Tank }
import ./rules/tickets { Ticket }

// Earlier builds kept the form in :local. One that's there is shown until this slot is first saved.
var earlier_draft = json.try_decode<Draft>(Storage.get(:local, "ticket-draft") else "")
  else Draft {}

live saved = storage.slot("ticket-draft", @earlier_draft, area: :unsent)
var was_sent = false

pub live draft = @saved.value
pub live is_unsaved = @saved.has_failed
pub live previous = office.book.latest(@draft.tank)
pub live expected_seal = office.book.expected_seal(@draft.tank)
pub live reviewed = Review(@draft, office.book, calendar.today)
pub live is_too_wet = @reviewed.arrival.sediment is some(sediment) and lease.is_over_limit(sediment)
pub live problems_left = if @was_sent { @reviewed.problems.size } else { 0 }

// The first digits of the right seal aren't called a mismatch while the rest may be coming. But an
// explanation that's been begun would go on the ticket, so it stays in sight.
pub live needs_explanation = @reviewed.arrival.seal is some(found)
  and found != @expected_seal
  and (@was_sent or @draft.typed.has(:explanation) or not @expected_seal.starts_with(found))

// The book and the form are saved apart, and any tab may change either. So this watches for the two
// to meet, whichever comes first.
task keep_practice_out_of_a_real_book {
  run while not office.book.is_practice and @draft.made_up != :nothing

  // This tab may have missed a return to the samples.
  if office.read_afresh()?.is_practice != false { return }
  @saved.change(it => it.drop_what_was_made_up())
  @was_sent = false
}

pub fn shown(field: Field) -> Text {
  if field == :day { @draft.day_text(calendar.today) } else { @draft.text(field) }
}

// A blank field isn't a mistake until the pumper tries to issue the ticket.
pub fn problem(field: Field) -> Text? {
  if @was_sent or not shown(field).is_blank() { @reviewed.problems.get(field) } else { none }
}

pub fn enter(field: Field, text: Str) { @saved.change(it => it.enter(field, text)) }
pub fn choose_tank(tank: Tank) { @saved.change(it => it.tank = tank) }
pub fn choose_outcome(is_rejected: Bool) { @saved.change(it => it.is_rejected = is_rejected) }

pub fn reject_as_too_wet() {
  choose_outcome(true)
  if @draft.text(:rejection_reason).is_blank() {
    enter(:rejection_reason, "Sediment and water are above the buyer's limit.")
  }

  Window.focus("field-rejection_reason")
}

pub fn issue() {
  @was_sent = true
  if @reviewed.first_problem() is some(field) { Window.focus("field-{field.name}") }
  run = @reviewed.run else return
  number = office.issue_after(@previous, run, @draft.made_up != :nothing) catch refusal {
    // A tab that missed a ticket has probably missed the emptying of this form too.
    if refusal is :unfit_run(_) { @saved.read_again() }
    toasts.show(refusal.describe(), kind: :error)
    return
  }

  start(@draft.next())
  router.push("/tickets/{number}")
}

pub action replace_with(fresh: Draft) {
  skip if running

  if await may_discard() { start(fresh) }
}

pub action write_again(ticket: Ticket) {
  skip if running

  // This is noted first, since another tab may replace the book while the question is open.
  made_up: MadeUp = if office.book.is_practice { :everything } else { :nothing }
  if not await may_discard() { return }
  start(Draft { ..Draft.from_ticket(office.book, ticket), made_up })
  router.push("/")
}

fn may_discard() -> Bool {
  if @draft.is_blank() { return true }
  question = "Discard the readings that are on the form?"
  await dialog.confirm(question, accept: "Discard", is_destructive: true)
}

fn start(fresh: Draft) {
  @saved.set(fresh)
  @was_sent = false
}
