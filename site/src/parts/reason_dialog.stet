// Asks for the reason that voiding a ticket or reopening a month needs.
import unicode
import widgets/dialog
import ../rules/seals { Words }

// The caller sets `problem` if it then refuses.
pub view ReasonDialog(
  title: Str,
  detail: Str,
  printed_on: Str,
  accept: Str,
  edit problem: Text,
  on.reason: Words,
  on.close,
) {
  var typed = ""

  fn send() {
    reason = seals.read_words(unicode.trim(@typed)) else {
      @problem = "Give a reason, which is printed on the {printed_on}."
      return
    }

    on.reason(reason)
  }

  <dialog.AlertDialog aria-label={title} on.close={on.close()}>
    <form on.submit={send()}>
      <h2>"{title}?"</h2>
      <p>{detail}</p>
      <label>"Reason" <input autofocus value={edit @typed}/></label>
      if not @problem.is_empty() { <p class="danger" role="alert">{@problem}</p> }
      <footer>
        <button type="button" on.click={on.close()}>"Keep it"</button>
        <button class="danger">{accept}</button>
      </footer>
    </form>
  </dialog.AlertDialog>
}
