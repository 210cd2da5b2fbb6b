// The hints for someone who's bending by hand.
import ./bending { Bending, Move }
import ./route { trace }
import ./strokes { Stroke }

pub type Cue = make(Move) | take_back(Size)

// Whether the bare runs can still be laid with the tubes that are left.
//
// The bender traces them in as few as can be. The tube that's being laid can serve as one of those
// if its tip is at that one's end, or anywhere on a ring. Having to go on while the tip has a bare
// run costs nothing, since it takes over the rest of another tube, which then ends there instead.
fn can_finish(bending: Bending) -> Bool {
  rest = trace(bending.bare.map(run => Stroke { a: run.start(), b: run.end() }))
  can_carry_on = bending.tip() is some(tip) and rest.any(tube => {
    if tube.is_ring() { tube.corners().has(tip) } else { tip == tube.start() or tip == tube.end() }
  })

  begun = bending.tubes.size + Int(bending.start is not none)
  begun + rest.size - Int(can_carry_on) <= bending.sign.tubes.size
}

fn can_finish_after(bending: Bending, move: Move) -> Bool {
  var next = copy bending
  next.make(move) and can_finish(next)
}

// A way on comes before another start, so that hints never go round in circles.
pub fn cue_for(bending: Bending) -> Cue {
  require not bending.bare.is_empty()
  claim if result is :make(move) {
    bending.moves().has(move) and can_finish_after(bending, move)
  }

  // Runs are only taken back if no move will do, and then as few as will.
  claim if result is :take_back(count) {
    bending.moves().all(move => not can_finish_after(bending, move))
      and 1 <= count <= bending.laid.size
      and can_finish(bending.without_last(count))
      and every fewer in 1..count { not can_finish(bending.without_last(fewer)) }
  }

  if bending.moves().first_where(it => can_finish_after(bending, it)) is some(move) {
    return :make(move)
  }

  for count in 1..=bending.laid.size {
    if can_finish(bending.without_last(count)) { return :take_back(count) }
  }

  panic("bare glass can always be finished")
}
