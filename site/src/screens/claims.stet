// The letters that are ready to send or have been sent, and the claims that await an answer.
import ../library
import ../parts/draft { Draft }
import ../parts/frame { Frame }
import ../parts/issue_dialog { IssueDialog }
import ../parts/questions { Questions }
import ../parts/sent_letters { SentLetters }
import ../rules/card { Card, Entry }
import ../rules/issues { Issue }
import ../rules/letters { Letter }
import ../wording

view Claims() at "/claims" in Frame {
  var opened: (Int, Issue)? = none

  <title>"Claims · Arrival Register"</title>
  <header>
    <hgroup>
      <h1>"Claims"</h1>
      <p>"Each publisher gets one letter. An issue drops out of it as soon as it's checked in."</p>
    </hgroup>
  </header>
  <div class="with-aside">
    <div class="stack">
      <Questions on.open={@opened = value}/>
      for letter in library.drafts { <ReadyLetter letter={letter} on.open={@opened = value}/> }
      if library.drafts.is_empty() {
        <p class="paper empty">"There's nothing to claim. No issue is overdue or newly skipped."</p>
      }
      <SentLetters/>
    </div>
    <aside class="paper" aria-label="Waiting">
      <h2>"Awaiting an answer"</h2>
      <Watched pick={:claimed} on.open={@opened = value}>"No claims are out."</Watched>
      <h2>"Not to chase yet"</h2>
      <Watched pick={:early} on.open={@opened = value}>"Nothing is running slow."</Watched>
    </aside>
  </div>
  if @opened is some((id, issue)) and library.card(id) is some(card) {
    <IssueDialog card={card} issue={issue} on.close={@opened = none}/>
  }
}

view ReadyLetter(letter: Letter, on.open: (Int, Issue)) {
  <article class="paper" aria-label="Letter to {letter.publisher}">
    <Draft letter={letter} on.mark={library.mark_sent(letter)}>
      <div class="row requests">
        <small class="muted">"To postpone or drop one, open it:"</small>
        for request in letter.requests key (request.title_id, request.entry.issue) {
          <button
            class="plain badge"
            data-standing={request.entry.standing.name}
            aria-label="{request.title_name}, {request.entry.issue.label()}"
            data-tip={request.title_name}
            on.click={on.open((request.title_id, request.entry.issue))}
          >
            {request.entry.issue.label()}
          </button>
        }
      </div>
    </Draft>
  </article>
}

type Watch = claimed | early

// `children` is what to say when there are none.
view Watched(pick: Watch, on.open: (Int, Issue), children: view()) {
  if library.cards.all(card => watched(card, pick).is_empty()) {
    <p class="muted">children()</p>
    return
  }
  <ul class="list {pick.name}">
    for card in library.cards key card.title.id {
      for entry in watched(card, pick) {
        <li>
          <button class="plain" on.click={on.open((card.title.id, entry.issue))}>
            <b>"{card.title.name}, {entry.issue.label()}"</b>
            <small class="muted">
              if entry.claims.max() is some(sent) {
                "Claimed {wording.near_date(sent, card.today)}. "
              }
              "{wording.outlook(card, entry)}."
            </small>
          </button>
        </li>
      }
    }
  </ul>
}

fn watched(card: Card, pick: Watch) -> List<Entry> {
  match pick {
    :claimed => card.awaiting_answer()
    :early => card.too_early_to_claim()
  }
}
