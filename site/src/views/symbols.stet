// The small signs that stand for entries, in the chart and in its key.
import ../rules/records { Event }

// It's drawn around the origin, about 12 pixels across.
pub view Symbol(of: Event) {
  match of {
    :stocked => {
      <path class="comb" d="M-5 0H5"/>
      <path class="queen" d="M-5 0H5"/>
    }
    :died => <path class="died" d="M-3.5 -3.5l7 7m0 -7l-7 7"/>
    :bought_queen => <path class="bought" d="M0 -4.5l4.5 4.5l-4.5 4.5l-4.5 -4.5z"/>
    :superseded => <path class="superseded" d="M0 -4.5l4.5 4.5l-4.5 4.5l-4.5 -4.5z"/>
    :foulbrood(_) => {
      <path class="foulbrood" d="M-8 0l4 -7h8l4 7l-4 7h-8z"/>
      <path class="inlay" d="M0 -3.5v3.5m0 3.2v0.1"/>
    }
    :bad_temper => {
      <circle class="temper" r="7.5"/>
      <path class="inlay" d="M1.5 -4l-3.5 4h4l-3.5 4"/>
    }
    :found_clean => {
      <circle class="clean" r="6"/>
      <path class="inlay" d="M-2.5 0l2 2l3 -4"/>
    }
    :comb_destroyed => <path class="destroyed" d="M-6 0l3 -5h6l3 5l-3 5h-6zM-5 5l10 -10"/>
    :link(kind, _) => {
      <g class="arc kind-{kind.name}">
        <path class="line" d="M-10 0H5"/>
        <path d="M10 0l-6.5 -3.5v7z"/>
      </g>
    }
  }
}

// A symbol that stands in a line of text.
pub view Sign(of: Event) {
  <svg class="sign" viewBox="-11 -8 22 16" aria-hidden="true"><Symbol of={of}/></svg>
}

// The bar that parts a stand's colony from the next, which begins at `x`.
pub view Parting(x: F64) {
  <rect class="parting" x={x - 2.0} y="-7" width="4" height="14"/>
}

// The arrow that runs along a lane from a dead-out to the colony that takes over its comb.
pub view Takeover(from: F64, to: F64) {
  <path class="line" d="M{from} 0H{to - 2.0}"/>
  <path d="M{to - 1.0} 0l-6.5 -3.5v7z"/>
}

pub view RestockingSign() {
  <svg class="sign" viewBox="-11 -8 22 16" aria-hidden="true">
    <Parting x={7.0}/>
    <g class="arc takeover"><Takeover from={-10.0} to={7.0}/></g>
  </svg>
}
