// Closes an outline with panels and one gate, and stands a post at every joint.
import ./geometry { Point, Side }
import ./outline { Outline, panel_step }

pub const gate_width = 100

pub type LongestPanel = Int where 150 <= it <= 250 and it % panel_step == 0

// A panel or the gate. `start` is how far round the outline it begins.
pub data Piece { side: Side, start: Int, width: Int, is_gate: Bool = false }

pub fn Piece.end(self) -> Int { @start + @width }

// Whether the pieces go from the start of the outline to `end`, with no gap and no overlap, in
// widths that can be bought, and without bending round a corner.
spec fn is_laid_to(pieces: [Piece], outline: Outline, longest: Int, end: Int) -> Bool {
  (if pieces.is_empty() {
    end == 0
  } else {
    pieces[0].start == 0 and pieces[pieces.size - 1].end() == end
  })
    and (every i in 1..pieces.size { pieces[i].start == pieces[i - 1].end() })
    and (every j in 0..pieces.size {
      every i in 0..j { pieces[i].start < pieces[j].start }
    })
    and pieces.sum(piece => piece.width) == end
    and every piece in pieces {
      0 < piece.width <= longest
        and piece.width % panel_step == 0
        and (not piece.is_gate or piece.width == gate_width)
        and outline.start_of(piece.side) <= piece.start
        and piece.end() <= min(end, outline.end_of(piece.side))
    }
}

pub type Fence {
  pub readonly outline: Outline,
  pub readonly longest: LongestPanel,
  pub readonly pieces: List<Piece>,
}
  // The panels and the gate close the perimeter exactly.
  claim is_laid_to(@pieces, @outline, @longest, @outline.perimeter())
  claim @pieces.count(piece => piece.is_gate) == 1
  claim every side: Side {
    any piece in @pieces { piece.start == @outline.start_of(side) }
  }

// `gate_at` is how far along its side the gate begins.
pub fn Fence.new(outline: Outline, longest: LongestPanel, gate_side: Side, gate_at: Int) -> Fence {
  require 0 <= gate_at <= outline.length_of(gate_side) - gate_width, gate_at % panel_step == 0
  claim result.outline == outline and result.longest == longest
  claim every piece in result.pieces {
    not piece.is_gate or piece.start == outline.start_of(gate_side) + gate_at
  }

  gate_start = outline.start_of(gate_side) + gate_at
  var pieces = List<Piece>()
  for done, side in Side.all {
    invariant is_laid_to(
      pieces,
      outline,
      longest,
      if done == 4 { outline.perimeter() } else { outline.start_of(Side.all[done]) },
    )
    invariant pieces.count(piece => piece.is_gate) == if Int(gate_side) < done { 1 } else { 0 }
    invariant every piece in pieces { not piece.is_gate or piece.start == gate_start }
    invariant every laid: Side {
      Int(laid) >= done or any piece in pieces { piece.start == outline.start_of(laid) }
    }

    var start = outline.start_of(side)
    if side == gate_side {
      add_panels(edit pieces, outline, longest, side, start, gate_start)
      pieces.push(Piece { side, start: gate_start, width: gate_width, is_gate: true })
      start = gate_start + gate_width
    }

    add_panels(edit pieces, outline, longest, side, start, outline.end_of(side))
  }

  Fence { outline, longest, pieces }
}

// Fills a stretch of one side with the fewest panels. They're as even as can be, so that none is a
// sliver.
fn add_panels(
  edit pieces: List<Piece>,
  outline: Outline,
  longest: LongestPanel,
  side: Side,
  from: Int,
  to: Int,
) {
  proved require outline.start_of(side) <= from <= to <= outline.end_of(side)
  proved require (to - from) % panel_step == 0 and is_laid_to(pieces, outline, longest, from)
  claim is_laid_to(pieces, outline, longest, to)
  claim pieces.starts_with(old pieces)
  claim pieces.count(piece => piece.is_gate) == (old pieces).count(piece => piece.is_gate)
  claim every piece in pieces[(old pieces).size..] { not piece.is_gate }
  claim from == to or any piece in pieces { piece.start == from }

  var start = from
  while start < to {
    invariant is_laid_to(pieces, outline, longest, start) and pieces.starts_with(old pieces)

    width = next_width(to - start, longest)
    pieces.push(Piece { side, start, width })
    start += width
  }
}

fn next_width(gap: Int, longest: LongestPanel) -> Int {
  proved require gap > 0 and gap % panel_step == 0
  claim 0 < result <= min(gap, longest) and result % panel_step == 0

  panels_left = gap.ceil_div(longest)
  (gap / panel_step).ceil_div(panels_left) * panel_step
}

// Each piece brings the post at its start, and shares the next piece's at its end.
pub fn Fence.posts(self) -> List<Point> {
  claim result.size == @pieces.size
  claim every j in 0..result.size {
    every i in 0..j { result[i] != result[j] }
  }

  claim every corner in @outline.floor().corners() { result.count(post => post == corner) == 1 }
  claim every piece in @pieces {
    result.has(@outline.point_at(piece.start)) and result.has(@outline.point_at(piece.end()))
  }

  posts = @pieces.map(piece => @outline.point_at(piece.start))
  prove every corner in @outline.floor().corners() { posts.has(corner) }

  posts
}
