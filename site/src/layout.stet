// The frame round every screen.
import icons { Icon }
import router
import widgets/tooltips
import ./parts/beast { Beast }

pub view Layout(children: view()) {
  live section = router.segments().first() else ""

  <div class="shell">
    <header>
      <a class="brand" href="/"><Beast kind={:bull}/>"Herd and Sire Book"</a>
      <nav>
        <a href="/" aria-current={if @section == "" { "page" }}>
          <Icon name={icons.fence}/>"Pastures"
        </a>
      </nav>
    </header>
    <main class="flow">children()</main>
  </div>
  <tooltips.Tooltips/>
}
