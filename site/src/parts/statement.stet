// A title's holdings statement, typed on a catalog card.
import icons { Icon }
import ../clipboard
import ../rules/card { Card }
import ../rules/holdings

pub view Statement(card: Card) {
  live holds = holdings.held(card).text()
  live lacks = holdings.lacking(card).text()

  <section class="paper" aria-label="Holdings">
    <div class="row">
      <h2>"Holdings"</h2>
      <button
        class="ghost small end"
        disabled={@holds.is_empty()}
        on.click={clipboard.copy_text(@holds, "statement")}
      >
        <Icon name={icons.clipboard_copy}/>"Copy statement"
      </button>
    </div>
    <dl>
      <dt>"Holds"</dt>
      <dd class="typed">
        if @holds.is_empty() { "Nothing yet" } else { {@holds} }
      </dd>
      <dt>"Lacks"</dt>
      <dd class="typed" class.danger={not @lacks.is_empty()}>
        if @lacks.is_empty() { "No gaps" } else { {@lacks} }
      </dd>
    </dl>
    <small class="muted">
      "A comma marks a gap. A semicolon is a break where nothing is missing."
    </small>
  </section>
}
