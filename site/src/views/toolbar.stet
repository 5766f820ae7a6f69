// The controls above the diagram.
import icons { Icon }
import ../rules/records { LinkKind }
import ../state/dragging
import ../state/viewing
import ./symbols { Sign }

pub view Toolbar() {
  fold_label = if viewing.is_all_folded { "Unfold all yards" } else { "Fold all yards" }

  <div class="toolbar">
    <Tools/>
    <div class="cluster end">
      <label>
        <input
          type="checkbox"
          role="switch"
          checked={viewing.shows_only_lit}
          on.change={viewing.show_only_lit(checked)}
        />
        "Only traced"
      </label>
      <button
        class="ghost icon"
        aria-label={fold_label}
        data-tip={fold_label}
        on.click={viewing.fold_all()}
      >
        <Icon
          name={if viewing.is_all_folded { icons.unfold_vertical } else { icons.fold_vertical }}
        />
      </button>
      <button
        class="ghost icon"
        aria-label="Zoom out"
        data-tip="Zoom out"
        disabled={viewing.zoom == 1}
        on.click={viewing.zoom_by(-1)}
      >
        <Icon name={icons.zoom_out}/>
      </button>
      <button
        class="ghost icon"
        aria-label="Zoom in"
        data-tip="Zoom in"
        disabled={viewing.zoom == viewing.most_zoom}
        on.click={viewing.zoom_by(1)}
      >
        <Icon name={icons.zoom_in}/>
      </button>
    </div>
  </div>
}

view Tools() {
  <div class="segmented" role="group" aria-label="What a drag makes">
    for kind in LinkKind.all {
      <button aria-pressed={dragging.kind == kind} on.click={dragging.choose_kind(kind)}>
        <Sign of={:link(kind, 0)}/>
        {kind.label}
      </button>
    }
  </div>
  <label>
    <input
      type="checkbox"
      role="switch"
      checked={dragging.by_pallet}
      on.change={dragging.set_by_pallet(checked)}
    />
    "By the pallet"
  </label>
}
