// What surrounds every screen.
import icons { Icon }
import router
import widgets/dialog
import widgets/toasts
import ../rules/lease

pub view Frame(children: view()) {
  section = router.segments().first() else ""

  <div class="shell">
    <header class="dark">
      <a class="brand" href="/"><Icon name={icons.droplet}/>{lease.name}</a>
      <nav>
        <a href="/" aria-current={if section == "" { "page" }}>
          <Icon name={icons.pen_line}/>"New ticket"
        </a>
      </nav>
    </header>
    <main class="flow">children()</main>
    <dialog.ConfirmDialog/>
    <toasts.ToastList/>
  </div>
}
