// Asks for the reason that voiding or correcting a ticket, or reopening a month, needs.
import unicode
import widgets/dialog
import ../rules/seals { Words }

// The caller sets `problem` if it then refuses. Any fields of its own go in `children`, above the
// reason, so `their_problem` is said before the reason's.
pub view ReasonDialog(
  title: Str,
  detail: Str,
  printed_on: Str,
  accept: Str,
  edit problem: Text,
  on.reason: Words,
  on.close,
  their_problem: Text? = none,
  children: view() = view() {},
) {
  var typed = ""

  fn send() {
    if their_problem is some(first) {
      @problem = first
      return
    }

    reason = seals.read_words(unicode.trim(@typed)) else {
      @problem = "Give a reason, which is printed on the {printed_on}."
      return
    }

    on.reason(reason)
  }

  <dialog.AlertDialog aria-label={title} on.close={on.close()}>
    <form on.submit={send()}>
      <h2>"{title}?"</h2>
      <p>{detail}</p>
      children()
      <label>"Reason" <input value={edit @typed}/></label>
      if not @problem.is_empty() { <p class="danger" role="alert">{@problem}</p> }
      <footer>
        <button type="button" on.click={on.close()}>"Keep it"</button>
        <button class="danger">{accept}</button>
      </footer>
    </form>
  </dialog.AlertDialog>
}
