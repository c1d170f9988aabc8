// The guesses, which wait for the clerk to say whether they were published.
import ../library
import ../rules/card { Question }
import ../rules/issues { Issue }
import ../wording

pub view Questions(on.open: (Int, Issue)) {
  live questions = library.cards.flat_map(card => card.questions())

  if @questions.is_empty() { return }

  <section class="paper questions" aria-label="Questions">
    <hgroup>
      <h2>"Were these published?"</h2>
      <p>
        "A new volume has begun, and the old one may have ended before these numbers. Confirm one, and it's claimed along with any before it."
      </p>
    </hgroup>
    for question in @questions key (question.title_id, question.volume) {
      <Guesses question={question} on.open={on.open((question.title_id, value))}/>
    }
  </section>
}

view Guesses(question: Question, on.open: Issue) {
  <div class="volume">
    heading = "{question.title_name}, v.{question.volume}"
    <div class="row">
      <h3>{heading}</h3>
      <button
        class="small end"
        aria-label="None of these was published: {heading}"
        on.click={library.mark_unpublished(question)}
      >
        "None of these was published"
      </button>
    </div>
    <ul>
      for entry in question.guesses {
        name = "{question.title_name}, {entry.issue.label()}"
        <li>
          <button
            class="plain badge"
            data-standing="guessed"
            aria-label={name}
            on.click={on.open(entry.issue)}
          >
            {entry.issue.label()}
          </button>
          <small class="muted">
            if entry.dated is some(day) { "Scheduled for {wording.date(day)}" }
          </small>
          <button
            class="small end"
            aria-label="It was published: {name}"
            on.click={library.set_note(question.title_id, entry.issue, :confirmed)}
          >
            "It was published"
          </button>
        </li>
      }
    </ul>
  </div>
}
