// One title: its holdings, its check-in card and its next issue.
import icons { Icon }
import router
import widgets/dialog
import ../library
import ../parts/frame { Frame }
import ../parts/grid { Grid }
import ../parts/issue_dialog { IssueDialog }
import ../parts/schedules { Schedules }
import ../parts/slip { SlipForm, Stamp, Stamped }
import ../parts/statement { Statement }
import ../parts/title_form { TitleDialog }
import ../rules/card { Card }
import ../rules/issues { Issue }
import ../rules/title { Title }
import ../wording

view TitlePage(id: Int) at "/titles/{id}" in Frame {
  if library.card(id) is some(card) {
    <Details card={card}/>
  } else {
    <title>"Not found · Arrival Register"</title>
    <div class="empty">
      <h1>"That title isn't in the register"</h1>
      <a href="/">"Back to the desk"</a>
    </div>
  }
}

view Details(card: Card) {
  var offered: Issue? = none
  var opened: Issue? = none
  var stamped: Stamped? = none
  var slips_started = 0

  fn start_slip(issue: Issue?) {
    (@offered, @opened, @stamped) = (issue, none, none)
    @slips_started += 1
    Window.focus("slip-number")
  }

  title = card.title

  <title>"{title.name} · Arrival Register"</title>
  <header>
    <hgroup>
      <h1>{title.name}</h1>
      <p>"{title.publisher} · {wording.pattern(card)}"</p>
    </hgroup>
    <TitleButtons title={title}/>
  </header>
  <div class="with-aside">
    <div class="stack">
      <Statement card={card}/>
      <section class="paper" aria-label="Check-in card">
        <h2>"Check-in card"</h2>
        <Grid card={card} on.pick={@opened = value}/>
      </section>
      <Schedules card={card}/>
    </div>
    <aside class="paper" aria-label="Check in">
      <h2>"Check in"</h2>
      if @stamped is some(done) {
        <Stamp stamped={done}/>
        <button autofocus on.click={start_slip(none)}>"Check in another"</button>
      } else {
        if card.next() is some(next) {
          <p class="prediction">
            <b>"Next is {next.issue.label()}. "</b> {wording.explain(card, next)}
          </p>
        }
        <SlipForm
          key={(@slips_started, copy title.pattern, card.next()?.issue, card.today)}
          card={card}
          issue={@offered}
          on.done={@stamped = value}
        />
      }
    </aside>
  </div>
  if @opened is some(issue) {
    <IssueDialog card={card} issue={issue} on.close={@opened = none}>
      <button class="primary" on.click={start_slip(issue)}>
        if title.has(issue) { "Check in another copy" } else { "Check it in" }
      </button>
    </IssueDialog>
  }
}

view TitleButtons(title: Title) {
  var is_editing = false

  <div class="row">
    <button on.click={@is_editing = true}><Icon name={icons.pencil}/>"Edit"</button>
    <button class="ghost" on.click={ask_to_remove(title)}>"Remove"</button>
  </div>
  if @is_editing {
    <TitleDialog key={title.id} edited={copy title} on.close={@is_editing = false}/>
  }
}

action ask_to_remove(title: Title) {
  skip if running

  check_ins = title.receipts.size.with_noun("check-in", "check-ins")
  detail = "Its {check_ins} will go too. To keep them and stop expecting it, edit it and give its last issue."
  if await dialog.confirm(
    "Remove {title.name}?",
    detail,
    accept: "Remove it",
    is_destructive: true,
  ) {
    library.remove_title(title.id)
    router.replace("/")
  }
}
