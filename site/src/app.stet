import calls { CallError }
import ./parts/frame { Frame }
import ./screens/book
import ./screens/chain
import ./screens/tables
import ./screens/ticket
import ./screens/write

view NotFound(error: CallError) at else in Frame {
  <title>"Not found"</title>
  <h1>{error.message}</h1>
  <p><a href="/">"Write a ticket"</a></p>
}
