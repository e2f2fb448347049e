import calls { CallError }
import widgets/dialog
import ./office
import ./parts/frame { Frame }
import ./screens/book
import ./screens/chain
import ./screens/month
import ./screens/month_list
import ./screens/tables
import ./screens/ticket
import ./screens/write

// The book is only overwritten once the person has agreed to that.
claim before office.overwrite(_, _) { dialog.confirm returned true }

view NotFound(error: CallError) at else in Frame {
  <title>"Not found"</title>
  <h1>{error.message}</h1>
  <p><a href="/">"Write a ticket"</a></p>
}
