// What surrounds every screen.
import icons { Icon }
import widgets/dialog
import widgets/toasts
import ../rules/lease

pub view Frame(children: view()) {
  <div class="shell">
    <header class="dark">
      <a class="brand" href="/"><Icon name={icons.droplet}/>{lease.name}</a>
    </header>
    <main class="flow">children()</main>
    <dialog.ConfirmDialog/>
    <toasts.ToastList/>
  </div>
}
