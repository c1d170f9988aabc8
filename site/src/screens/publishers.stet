// What the register has learned about each publisher, and where its claims go.
import email
import ../library
import ../parts/frame { Frame }
import ../rules/card { Card }
import ../rules/pace { Pace }
import ../wording

view Publishers() at "/publishers" in Frame {
  <title>"Publishers · Arrival Register"</title>
  <header>
    <hgroup>
      <h1>"Publishers"</h1>
      <p>
        "Each dot is one of a publisher's last {pace.remembered} ordinary arrivals, placed by the days that it took."
      </p>
    </hgroup>
  </header>
  <div class="publishers">
    for name in library.register.publishers() {
      <Publisher
        key={name}
        name={name}
        cards={library.cards.filter(card => card.title.publisher == name)}
      />
    }
  </div>
  if library.cards.is_empty() {
    <p class="paper empty">"A publisher appears here with its first title."</p>
  }
}

view Publisher(name: Str, cards: [Card]) {
  var is_typing = false

  live address = library.register.email_of(name)

  learned = cards.first()?.pace else return

  <article class="paper" aria-label={name}>
    <hgroup>
      <h2>{name}</h2>
      <p>
        for i, card in cards key card.title.id {
          if i > 0 { " · " }
          <a href="/titles/{card.title.id}">{card.title.name}</a>
        }
      </p>
    </hgroup>
    <Plot learned={learned}/>
    <p class="verdict">{verdict(learned)}</p>
    <label>
      "Email for claims"
      <input
        inputmode="email"
        value={@address}
        on.input={
          @is_typing = true
          library.set_email(name, value.trim())
        }
        on.change={@is_typing = false}
        on.blur={@is_typing = false}
      />
      if not @is_typing and not @address.is_empty() and email.Email.read(@address) is none {
        <small class="danger" role="alert">"That doesn't look like an email address."</small>
      }
    </label>
  </article>
}

fn verdict(learned: Pace) -> Text {
  (usual, patience) = (wording.day_count(learned.usual), wording.day_count(learned.patience))
  seen = learned.delays.size.with_noun("arrival", "arrivals")
  if learned.delays.is_empty() {
    "Nothing is known yet, so the register allows {usual} and chases after {patience}."
  } else if learned.is_settled() {
    "It usually takes {usual}, and is chased after {patience}."
  } else {
    "It usually takes {usual}. With only {seen} to go by, it isn't chased for {patience}."
  }
}

// The dots are stacked over three bands, in which an issue is expected, slow and overdue.
view Plot(learned: Pace) {
  days_wide = max(learned.patience, learned.delays.max() else 0) * 6 / 5 + 2
  tallest = learned.delays.map(delay => learned.delays.count(it => it == delay)).max() else 1
  day_width = 100.0 / F64(days_wide)

  <div
    class="plot"
    role="img"
    aria-label="Days taken: {learned.delays.sorted().map(it => "{it}").join(", ")}"
  >
    <span class="band" data-standing="awaited" style.width="{F64(learned.usual + 1) * day_width}%">
      "Expected"
    </span>
    <span
      class="band"
      data-standing="slow"
      style.width="{F64(learned.patience - learned.usual - 1) * day_width}%"
    >
      "Slow"
    </span>
    <span class="band rest" data-standing="overdue">"Overdue"</span>
    for i, delay in learned.delays key i {
      <span
        class="dot"
        data-tip={wording.day_count(delay)}
        style.left="{(F64(delay) + 0.5) * day_width}%"
        style.bottom="{4 + learned.delays[..i].count(it => it == delay) * min(11, 72 / tallest)}px"
      ></span>
    }
    for day in Set.of([0, Int(learned.usual), learned.patience]) {
      <span class="tick" style.left="{(F64(day) + 0.5) * day_width}%">{day}</span>
    }
  </div>
}
