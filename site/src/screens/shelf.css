.title { display: grid; padding-block: 0.3rem }
.title a { font: 600 1.05rem / 1.25 var(--font-heading) }
