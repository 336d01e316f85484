// The cards that the board shows with its picture. notice.css says where each kind goes.
import ../picture/layout { headroom }
import ../state/focus

pub table Kind | class: Literal {
  start        | "start-card"
  pause        | "pause-card"
  end          | "end-card"
}

pub view Notice(kind: Kind, title: Str, detail: Str? = none, children: view()) {
  // A game can end while the board is scrolled away, and the focus would bring back only the card.
  <div
    class="notice {kind.class}"
    style.--headroom="{headroom}px"
    on.mount={if kind == :end { focus.show_board() }}
  >
    <div>
      <h2>{title}</h2>
      if detail is some(text) { <p class="muted">{text}</p> }
    </div>
    <div class="row">children()</div>
  </div>
}
