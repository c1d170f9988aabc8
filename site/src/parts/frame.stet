// The bar and the notices that go around every screen.
import icons { Icon }
import router
import widgets/dialog
import widgets/toasts
import widgets/tooltips
import ../library
import ./housekeeping { Notices, Settings, SettingsButton }

pub view Frame(children: view()) {
  live to_claim = library.drafts.sum(letter => letter.requests.size)

  <div class="shell">
    <header>
      <a class="brand" href="/"><img src="/icon.svg" alt=""/><span>"Arrival Register"</span></a>
      <nav>
        <a href="/" aria-current={current("")}><Icon name={icons.stamp}/>"Desk"</a>
        <a href="/claims" aria-current={current("claims")}>
          <Icon name={icons.mail}/>
          "Claims"
          if @to_claim > 0 {
            <span class="badge" data-standing="overdue">{@to_claim}</span>
          }
        </a>
        <a href="/holdings" aria-current={current("holdings") else current("titles")}>
          <Icon name={icons.library_big}/>"Holdings"
        </a>
        <a href="/log" aria-current={current("log")}><Icon name={icons.scroll_text}/>"Log"</a>
        <a href="/publishers" aria-current={current("publishers")}>
          <Icon name={icons.truck}/>"Publishers"
        </a>
        <a href="/sittings" aria-current={current("sittings")}>
          <Icon name={icons.landmark}/>"Sittings"
        </a>
      </nav>
      <div class="row">
        <button class="ghost" disabled={not library.can_undo} on.click={library.undo()}>
          <Icon name={icons.undo_2}/>"Undo"
        </button>
        <SettingsButton/>
      </div>
    </header>
    <Notices/>
    <main class="flow">children()</main>
    <Settings/>
    <dialog.ConfirmDialog/>
    <toasts.ToastList/>
    <tooltips.Tooltips/>
  </div>
}

fn current(section: Str) -> Literal? {
  if (router.segments().first() else "") == section { "page" } else { none }
}
