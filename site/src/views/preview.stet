// What a drag would do if it were dropped now.
import ../drawing/shapes { Arc }
import ../rules/linking { Gesture }
import ../rules/records { Entry }
import ../state/book
import ../state/dragging
import ../state/viewing

// A link that can't be drawn in its place, because it's refused or goes to a new pallet, is drawn
// to the pointer.
fn ghosts(gesture: Gesture, pointer_y: F64) -> List<Arc> {
  links = dragging.preview?.links else []
  if not links.is_empty() and links.all(link => viewing.placed.anchors.has(link.colony)) {
    return shapes.arcs(book.records, links, viewing.placed, viewing.scale)
  }

  from_y = viewing.placed.anchors.get(gesture.from) else return []
  [
    Arc {
      entry: Entry {
        colony: gesture.from,
        day: gesture.day,
        event: :link(gesture.kind, gesture.from),
      },
      kind: gesture.kind,
      x: viewing.scale.x(gesture.day),
      from_y,
      to_y: pointer_y.to_int_clamped(0, viewing.placed.height),
      reach: :near,
    },
  ]
}

pub view Ghosts() {
  gesture = dragging.gesture else return
  (_, y) = dragging.point else return

  <g class="ghosts" class.refused={dragging.preview?.is_refused() else false}>
    for at, arc in ghosts(gesture, y) key at {
      <path class="line" d={arc.path()}/>
      <circle cx={arc.x} cy={arc.from_y} r="3.5"/>
      <path d={arc.arrowhead()}/>
    }
  </g>
}

pub view Caption() {
  preview = dragging.preview else return
  (x, y) = dragging.point else return

  <div
    class="drag-caption"
    class.refused={preview.is_refused()}
    class.flipped={x > viewing.scale.width / 2.0}
    style.left="{x}px"
    style.top="{y}px"
    role="status"
  >
    {preview.caption}
  </div>
}
