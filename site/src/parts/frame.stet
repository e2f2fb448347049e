// What surrounds every screen.
import browser
import icons { Icon }
import router
import widgets/dialog
import widgets/toasts
import ../month_pad
import ../office
import ../pad
import ../rules/books { Book }
import ../rules/lease

pub view Frame(children: view()) {
  <div class="shell">
    <header class="dark">
      <a class="brand" href="/"><Icon name={icons.droplet}/>{lease.name}</a>
      <nav>
        <a href="/" aria-current={mark_if_in("")}><Icon name={icons.pen_line}/>"New ticket"</a>
        <a href="/tickets" aria-current={mark_if_in("tickets")}>
          <Icon name={icons.book_open}/>"Ticket book"
        </a>
        <a href="/months" aria-current={mark_if_in("months")}>
          <Icon name={icons.calendar}/>"Months"
        </a>
        <a href="/seals" aria-current={mark_if_in("seals")}>
          <Icon name={icons.link}/>"Seal chain"
        </a>
        <a href="/tables" aria-current={mark_if_in("tables")}><Icon name={icons.ruler}/>"Tables"</a>
      </nav>
    </header>
    <main class="flow">
      <StorageWarnings/>
      if office.book.is_practice and not office.is_damaged { <PracticeNotice/> }
      children()
    </main>
    <dialog.ConfirmDialog/>
    <toasts.ToastList/>
  </div>
}

view StorageWarnings() {
  // The browser asks before a tab goes with what it couldn't save. Another screen is no danger.
  live is_unsaved = office.is_unsaved or pad.is_unsaved or month_pad.is_unsaved
  live leaving = router.hold_before_leaving(@is_unsaved, "Leave without saving?")

  task allow_other_screens {
    run while @leaving.is_held

    @leaving.go_on()
  }

  if office.is_damaged {
    <div class="alert danger damage-notice" role="alert">
      <p>
        "The saved book is damaged or breaks a rule, so the sample tickets are shown in its place. "
        <span class="screen-only">
          "To write tickets again, download it for mending, and then load a backup or start over in the ticket book."
        </span>
      </p>
      <button
        class="screen-only"
        on.click={Files.download(File([office.saved_text()], "damaged-book.json"))}
      >
        "Download the damaged book"
      </button>
    </div>
  }
  if office.is_unsaved {
    <p class="alert danger screen-only" role="alert">
      "This browser couldn't save the book. Print any new ticket before you close the page."
    </p>
  }
}

view PracticeNotice() {
  <div class="alert warning practice-notice">
    <p>"This is a practice book. Its tickets aren't sales."</p>
    <button class="screen-only" on.click={office.start_over(Book())}>"Start an empty book"</button>
  </div>
}

fn mark_if_in(section: Str) -> Literal? {
  if (router.segments().first() else "") == section { "page" } else { none }
}
