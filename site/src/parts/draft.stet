// A letter's text, and the ways to send it.
import icons { Icon }
import ../clipboard
import ../library
import ../rules/letters { Letter }

// `children` go between the text and the buttons.
pub view Draft(letter: Letter, on.mark, children: view()) {
  live text = letter.text(library.register.library, library.today)
  live address = library.register.email_of(letter.publisher)

  <hgroup>
    <h2>"To {letter.publisher}"</h2>
    <p>
      {letter.subject()} if not @address.is_empty() { " · {@address}" }
    </p>
  </hgroup>
  <pre class="typed">{@text}</pre>
  children()
  <div class="row">
    <a class="button" href="mailto:{@address}?subject={letter.subject()}&body={@text}">
      <Icon name={icons.mail}/>"Email"
    </a>
    <button on.click={clipboard.copy_text(@text, "letter")}>
      <Icon name={icons.clipboard_copy}/>"Copy"
    </button>
    <button class="primary end" on.click={on.mark()}>
      <Icon name={icons.check}/>"Mark as sent"
    </button>
  </div>
}
