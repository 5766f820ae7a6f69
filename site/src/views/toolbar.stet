// The controls above the diagram.
import icons { Icon }
import ../state/viewing

pub view Search() {
  <input
    class="search"
    id="search"
    type="search"
    aria-label="Search"
    placeholder="Hive, pallet or yard: 117, P12, canal"
    value={viewing.query}
    on.input={viewing.search_for(value)}
  />
}

pub view Toolbar() {
  fold_label = if viewing.is_all_folded { "Unfold all yards" } else { "Fold all yards" }

  <div class="toolbar">
    <div class="cluster end">
      <label>
        <input
          type="checkbox"
          role="switch"
          checked={viewing.shows_only_lit}
          on.change={viewing.show_only_lit(checked)}
        />
        "Only traced"
      </label>
      <button
        class="ghost icon"
        aria-label={fold_label}
        data-tip={fold_label}
        on.click={viewing.fold_all()}
      >
        <Icon
          name={if viewing.is_all_folded { icons.unfold_vertical } else { icons.fold_vertical }}
        />
      </button>
      <button
        class="ghost icon"
        aria-label="Zoom out"
        data-tip="Zoom out"
        disabled={viewing.zoom == 1}
        on.click={viewing.zoom_by(-1)}
      >
        <Icon name={icons.zoom_out}/>
      </button>
      <button
        class="ghost icon"
        aria-label="Zoom in"
        data-tip="Zoom in"
        disabled={viewing.zoom == viewing.most_zoom}
        on.click={viewing.zoom_by(1)}
      >
        <Icon name={icons.zoom_in}/>
      </button>
    </div>
  </div>
}
