// The outlines of a draft's pieces, which show while it's being edited.
import ./svg
import ../rules/piece { Piece }
import ../rules/point { map_height, map_width }
import ../rules/vector { Vector }
import ../state/editor

pub view Handles() {
  for i, piece in editor.pieces key i { <g class="piece"><Outline piece={piece}/></g> }
  if editor.grip is some(held) {
    piece = held.piece
    <g
      class="held"
      class.lake={piece.is_a(:lake)}
      class.crag={piece.is_a(:crag)}
      class.faulty={editor.grip_fault is not none}
    >
      <Outline piece={piece}/>
      if not piece.is_site() and held.original is not none {
        <circle class="handle" r="8" transform={svg.moved(piece.handle())}/>
      }
      <text transform={svg.moved(label_place(piece))}>{piece.description()}</text>
    </g>
  }
}

view Outline(piece: Piece) {
  (x, y) = piece.tip()

  <circle cx={piece.x} cy={piece.y} r={piece.radius()}/>
  <line x1={piece.x} y1={piece.y} x2={x} y2={y}/>
}

// This is over the piece, but stays on the map.
fn label_place(piece: Piece) -> Vector {
  above = piece.y - min(piece.radius(), 60) - 10
  y = if above < 30 { piece.y + 30 } else { above }
  Vector(F64(piece.x.clamp(120, map_width - 120)), F64(y.clamp(30, map_height - 10)))
}
