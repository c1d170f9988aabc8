// The bar and the notices that go around every screen.
import icons { Icon }
import router
import widgets/dialog
import widgets/toasts
import widgets/tooltips
import ../library

pub view Frame(children: view()) {
  <div class="shell">
    <header>
      <a class="brand" href="/"><img src="/icon.svg" alt=""/>"Arrival Register"</a>
      <nav>
        <a href="/" aria-current={current("")}><Icon name={icons.stamp}/>"Desk"</a>
      </nav>
      <div class="row">
        <button class="ghost" disabled={not library.can_undo} on.click={library.undo()}>
          <Icon name={icons.undo_2}/>"Undo"
        </button>
      </div>
    </header>
    <main class="flow">children()</main>
    <dialog.ConfirmDialog/>
    <toasts.ToastList/>
    <tooltips.Tooltips/>
  </div>
}

fn current(section: Str) -> Literal? {
  if (router.segments().first() else "") == section { "page" } else { none }
}
