// Small pictures of cattle, and links to them.
import ../ranch
import ../rules/animal { AnimalId, Kind }

// A Hereford from the side, as most of Uruguay's cattle are.
pub view Beast(kind: Kind) {
  <svg class="beast {kind.name}" viewBox="0 0 50 34" aria-hidden="true">
    <path class="tail" d="M6 10q-4 2-3.5 12"/>
    <path class="far-legs" d="M11 20h4l-.5 12h-3zM26 20h4v12h-3z"/>
    <path class="body" d="M9 8h23l7-1 2 10-6 5-.5 11h-3l-1-9q-9 3-18-1l-3 3v7h-3l-1.5-20q0-5 4-5z"/>
    if kind == :bull {
      <path class="body" d="M20 9q9-8 19-2l1 12-6 6z"/>
      <path class="horn" d="M40 6q-3-1-2-5M43 6q3-1 3-4"/>
    }
    <path class="face" d="M38 7q3-3 6 0l4.5 8q0 3-3.5 3l-6-3q-2-4-1-8z"/>
    <path class="far-legs" d="M39.5 8q-3-4-6-2 2 4 6 2z"/>
    <circle class="eye" cx="42.5" cy="10.5" r=".9"/>
  </svg>
}

pub view AnimalLink(id: AnimalId) {
  <a href="/herd/{Int(id)}">{ranch.book.full_label(id)}</a>
}
