// Draws blocks as SVG, with lots in tan, oversized lots in red, courtyards in green, spare land in
// pale green and lanes in gray.
import lots { Block, Piece, Point }
import markup

pub fn draw(blocks: [Block]) -> Html {
  var roads = List<Html>(), pieces = List<Html>()
  for block in blocks {
    for edge in block.pieces[0].outline.edges {
      if not edge.is_road() { continue }
      roads.push("<polyline points='{path([edge.segment.from, edge.segment.to])}'/>")
    }

    for piece in block.pieces {
      fill = color_of(piece) else continue
      pieces.push("<polygon points='{path(piece.outline.corners())}' fill='{fill}'/>")
    }
  }

  """
    <svg xmlns="http://www.w3.org/2000/svg" width="1340" height="1150" viewBox="-15 -15 670 575">
    <rect x="-15" y="-15" width="670" height="575" fill="#f6f3ea"/>
    <g stroke="#9a9a9a" stroke-width="15" stroke-linecap="round" fill="none">{roads}</g>
    <g stroke="#4a4036" stroke-width="0.5" stroke-linejoin="round">{pieces}</g>
    </svg>
    """
}

fn color_of(piece: Piece) -> Str? {
  match piece.status {
    :lot => ["#ecd9b0", "#e4cb9c", "#f2e4c4"][Int(piece.id) % 3]
    :oversized_lot(_) => "#e09a78"
    :courtyard(:spare) => "#c9e0b8"
    :courtyard(_) => "#9cc48a"
    :lane(_) => "#b8b8b8"
    :divided(_) => none
  }
}

fn path(points: [Point]) -> Text {
  points.map(point => "{point.x.to_fixed(2)},{point.y.to_fixed(2)}").join(" ")
}
