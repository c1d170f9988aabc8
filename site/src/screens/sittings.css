.row h2, .row p { margin: 0 }
.months { display: grid; grid-template-columns: repeat(auto-fill, minmax(12rem, 1fr)); gap: 1.1rem 1.4rem }
.month { display: grid; grid-template-columns: repeat(7, minmax(0, 1fr)); gap: 2px; align-content: start; text-align: center }
.month h3 { grid-column: 1 / -1; margin: 0; font: 600 1rem / 1.5 var(--font-heading); text-align: start }
.month small { overflow: hidden; font-size: 0.62rem; color: var(--muted-foreground) }
.day { display: block; min-height: 0; padding: 0; border-radius: 3px; font-size: 0.8rem; line-height: 1.9; text-align: center }
.day:hover { background: var(--sitting) }
.day[aria-pressed="true"] { background: var(--primary); color: var(--primary-foreground); font-weight: 600 }
.day[aria-current] { outline: 2px solid var(--stamp); outline-offset: 1px }

form { display: grid; gap: 0.8rem }
form p { margin: 0 }
.pair button { width: 100% }
input[type="date"] { padding-inline: 0.45rem; font-size: 0.9rem }
.weekdays { display: grid; grid-template-columns: repeat(7, 1fr) }
.weekdays label { display: flex; flex-direction: column; align-items: center; gap: 0.2rem; font-size: 0.8rem }
.weekdays input { margin: 0 }
