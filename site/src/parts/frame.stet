// What surrounds every screen.
import icons { Icon }
import router
import widgets/dialog
import widgets/toasts
import ../rules/lease

pub view Frame(children: view()) {
  <div class="shell">
    <header class="dark">
      <a class="brand" href="/"><Icon name={icons.droplet}/>{lease.name}</a>
      <nav>
        <a href="/" aria-current={mark_if_in("")}><Icon name={icons.pen_line}/>"New ticket"</a>
        <a href="/tickets" aria-current={mark_if_in("tickets")}>
          <Icon name={icons.book_open}/>"Ticket book"
        </a>
        <a href="/seals" aria-current={mark_if_in("seals")}>
          <Icon name={icons.link}/>"Seal chain"
        </a>
        <a href="/tables" aria-current={mark_if_in("tables")}><Icon name={icons.ruler}/>"Tables"</a>
      </nav>
    </header>
    <main class="flow">children()</main>
    <dialog.ConfirmDialog/>
    <toasts.ToastList/>
  </div>
}

fn mark_if_in(section: Str) -> Literal? {
  if (router.segments().first() else "") == section { "page" } else { none }
}
