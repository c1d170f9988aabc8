// The bar and the notices that go around every screen.
import icons { Icon }
import router
import widgets/tooltips

pub view Frame(children: view()) {
  <div class="shell">
    <header>
      <a class="brand" href="/"><img src="/icon.svg" alt=""/>"Arrival Register"</a>
      <nav>
        <a href="/" aria-current={current("")}><Icon name={icons.stamp}/>"Desk"</a>
      </nav>
    </header>
    <main class="flow">children()</main>
    <tooltips.Tooltips/>
  </div>
}

fn current(section: Str) -> Literal? {
  if (router.segments().first() else "") == section { "page" } else { none }
}
