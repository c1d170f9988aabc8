// The arrivals board, which has a row for each title and its next issue.
import icons { Icon }
import ../library
import ../rules/agenda
import ../rules/card { Card, Standing }
import ../wording
import ./timeline { Legend, Scale, Timeline }
import ./title_form { AddTitleButton }

pub view Board(on.pick: Int) {
  <section class="paper" aria-label="Arrivals">
    <div>
      <div class="line top"><h2>"Arrivals"</h2><Scale today={library.today}/></div>
      <ul>
        for i in agenda.by_next_arrival(library.cards) key library.cards[i].title.id {
          <Row card={library.cards[i]} on.pick={on.pick(value)}/>
        }
      </ul>
    </div>
    <div class="row"><Legend/><AddTitleButton class="small end"/></div>
  </section>
}

view Row(card: Card, on.pick: Int) {
  title = card.title

  <li class="line">
    <div class="name">
      <a href="/titles/{title.id}">{title.name}</a>
      <small>
        {card.schedule().frequency.label}
        for standing in [Standing.skipped, :guessed] if card.count(standing) > 0 {
          " "
          <span class="badge" data-standing={standing.name}>
            "{card.count(standing)} {standing.name}"
          </span>
        }
      </small>
    </div>
    <Timeline card={card}/>
    <div class="next">
      if card.next() is some(next) {
        <strong class="typed">{next.issue.label()}</strong>
        <small data-standing={next.standing.name}>
          if next.standing is not :awaited { <b>"{next.standing.label}. "</b> }
          {wording.outlook(card, next)}
        </small>
      } else {
        <small>"Subscription ended"</small>
      }
    </div>
    <button
      class="icon"
      aria-label="Check in {title.name}"
      data-tip="Check in"
      on.click={on.pick(title.id)}
    >
      <Icon name={icons.stamp}/>
    </button>
  </li>
}
