// The frame round every screen.
import icons { Icon }
import router
import widgets/dialog
import widgets/toasts
import widgets/tooltips
import ./parts/beast { Beast }
import ./parts/book_menu { BookMenu, BookNotice }
import ./ranch

pub view Layout(children: view()) {
  live section = router.segments().first() else ""

  <div class="shell">
    <header>
      <a class="brand" href="/"><Beast kind={:bull}/>"Herd and Sire Book"</a>
      <nav>
        <a href="/" aria-current={if @section == "" { "page" }}>
          <Icon name={icons.fence}/>"Pastures"
        </a>
        <a href="/move" aria-current={if @section == "move" { "page" }}>
          <Icon name={icons.arrow_right_left}/>"Move"
        </a>
        <a href="/sires" aria-current={if @section == "sires" { "page" }}>
          <Icon name={icons.dna}/>"Sires"
        </a>
        <a href="/herd" aria-current={if @section == "herd" { "page" }}>
          <Icon name={icons.tags}/>"Herd"
        </a>
        <a href="/daybook" aria-current={if @section == "daybook" { "page" }}>
          <Icon name={icons.notebook_pen}/>"Daybook"
        </a>
      </nav>
      <div class="row tools">
        <button
          class="ghost icon"
          aria-label="Undo"
          data-tip="Undo"
          disabled={not ranch.can_undo}
          on.click={ranch.step_back()}
        >
          <Icon name={icons.undo_2}/>
        </button>
        <button
          class="ghost icon"
          aria-label="Redo"
          data-tip="Redo"
          disabled={not ranch.can_redo}
          on.click={ranch.step_forward()}
        >
          <Icon name={icons.redo_2}/>
        </button>
        <BookMenu/>
      </div>
    </header>
    <main class="flow"><BookNotice/> children()</main>
  </div>
  <dialog.ConfirmDialog/>
  <toasts.ToastList/>
  <tooltips.Tooltips/>
}
