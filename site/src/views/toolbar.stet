// The controls above the diagram.
import icons { Icon }
import ../rules/records { LinkKind }
import ../state/asking
import ../state/book
import ../state/dragging
import ../state/editing
import ../state/viewing
import ./symbols { Sign }

pub view Search() {
  <input
    class="search"
    id="search"
    type="search"
    aria-label="Search"
    placeholder="Hive, pallet or yard: 117, P12, canal"
    value={viewing.query}
    on.input={viewing.search_for(value)}
  />
}

pub view Toolbar() {
  fold_label = if viewing.is_all_folded { "Unfold all yards" } else { "Fold all yards" }

  <div class="toolbar">
    <Tools/>
    <div class="cluster end">
      <label>
        <input
          type="checkbox"
          role="switch"
          checked={viewing.shows_only_lit}
          on.change={viewing.show_only_lit(checked)}
        />
        "Only traced"
      </label>
      <button
        class="ghost icon"
        aria-label={fold_label}
        data-tip={fold_label}
        on.click={viewing.fold_all()}
      >
        <Icon
          name={if viewing.is_all_folded { icons.unfold_vertical } else { icons.fold_vertical }}
        />
      </button>
      <button
        class="ghost icon"
        aria-label="Zoom out"
        data-tip="Zoom out"
        disabled={viewing.zoom == 1}
        on.click={viewing.zoom_by(-1)}
      >
        <Icon name={icons.zoom_out}/>
      </button>
      <button
        class="ghost icon"
        aria-label="Zoom in"
        data-tip="Zoom in"
        disabled={viewing.zoom == viewing.most_zoom}
        on.click={viewing.zoom_by(1)}
      >
        <Icon name={icons.zoom_in}/>
      </button>
    </div>
  </div>
}

view Tools() {
  <div class="segmented" role="group" aria-label="What a drag makes">
    for kind in LinkKind.all {
      <button aria-pressed={dragging.kind == kind} on.click={dragging.choose_kind(kind)}>
        <Sign of={:link(kind, 0)}/>
        {kind.label}
      </button>
    }
  </div>
  <label>
    <input
      type="checkbox"
      role="switch"
      checked={dragging.by_pallet}
      on.change={dragging.set_by_pallet(checked)}
    />
    "By the pallet"
  </label>
}

pub view UndoButtons() {
  <button class="ghost" disabled={not book.can_undo} on.click={editing.undo()}>
    <Icon name={icons.undo_2}/> <span class="roomy">"Undo"</span>
  </button>
  <button class="ghost" disabled={not book.can_redo} on.click={editing.redo()}>
    <Icon name={icons.redo_2}/> <span class="roomy">"Redo"</span>
  </button>
}

pub view AddButtons() {
  <button on.click={asking.open(:link)}>
    <Icon name={icons.spline}/> <span class="roomy">"Add a link"</span>
  </button>
  <button on.click={asking.open(:pallets)}>
    <Icon name={icons.grid_2x2_plus}/> <span class="roomy">"Add pallets"</span>
  </button>
}
