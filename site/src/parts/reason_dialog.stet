// Asks for the reason that voiding or correcting a ticket, or reopening a month, needs. It then
// makes the change, and either closes or says why that was refused.
import unicode
import widgets/dialog
import ../rules/refusals { Refusal }
import ../rules/words { Words, read_words }

// Any fields of the caller's own go in `children`, above the reason, so `their_problem` is said
// before the reason's.
pub view ReasonDialog(
  title: Str,
  detail: Str,
  printed_on: Str,
  accept: Str,
  make_change: later nonblocking fn(Words) fails Refusal,
  on.close,
  their_problem: Refusal? = none,
  children: view() = view() {},
) {
  var typed = ""
  var problem = ""

  fn send() {
    if their_problem is some(first) {
      @problem = first.describe()
      return
    }

    reason = read_words(unicode.trim(@typed)) else {
      @problem = "Give a reason, which is printed on the {printed_on}."
      return
    }

    make_change(reason) catch refusal {
      @problem = refusal.describe()
      return
    }

    on.close()
  }

  <dialog.AlertDialog aria-label={title} on.close={on.close()}>
    <form on.submit={send()}>
      <h2>"{title}?"</h2>
      <p>{detail}</p>
      children()
      <label>"Reason" <input value={edit @typed}/></label>
      if not @problem.is_empty() { <p class="danger" role="alert">{@problem}</p> }
      <footer>
        <button type="button" on.click={on.close()}>"Keep it"</button>
        <button class="danger">{accept}</button>
      </footer>
    </form>
  </dialog.AlertDialog>
}
