// The rules of bending a sign's glass by hand.
import ./route { covers, uses }
import ./runs { Run, runs_of }
import ./sign { Sign }
import ./strokes { Point, Stroke }
import ./tube { Step, Tube }

// A run is laid from its start to its end.
pub type Move = start(Point) | lay(Run)

pub type Bending {
  pub readonly sign: Sign,
  pub readonly runs: List<Run>,
  pub readonly bare: List<Run>,
  // The runs that aren't bare, in the order and the direction that they were laid.
  pub readonly laid: List<Run> = [],
  pub readonly tubes: List<Tube> = [],
  // Where the next tube starts, from when that's picked until its first run is laid.
  pub readonly start: Point? = none,
}
  claim covers(@runs, @sign.strokes)
  // Each stroke is bare or in a tube, and never both or in two.
  claim every stroke: Stroke {
    uses(@tubes, stroke) + uses(@bare, stroke) == @sign.strokes.count_of(stroke)
  }
  // No more tubes are ever begun than the sign's count.
  claim @tubes.size + Int(@start is not none) <= @sign.tubes.size

pub fn Bending.new(sign: Sign) -> Bending {
  claim result.sign == sign and result.tubes.is_empty() and result.start is none

  runs = runs_of(sign)
  Bending { sign, runs, bare: runs }
}

// The bare runs at a joint, each turned to leave from it. A loop is there once for each way round.
fn Bending.ways_from(self, joint: Point) -> List<Run> {
  @bare.filter(run => run.start() == joint)
    + @bare.filter(run => run.end() == joint).map(run => run.reversed())
}

// This is none between tubes.
pub fn Bending.tip(self) -> Point? {
  if @start is not none { return @start }
  end = try @tubes.last()?.end()
  if @ways_from(end).is_empty() { none } else { end }
}

pub fn Bending.ways_on(self) -> List<Run> { @ways_from(@tip() else return []) }

fn Bending.may_start(self) -> Bool {
  @tubes.size < @sign.tubes.size and (@start is not none or @tip() is none)
}

// The joints that can be picked now, from left to right.
pub fn Bending.starts(self) -> List<Point> {
  if not @may_start() { return [] }
  var starts = List<Point>()
  for joint in @bare.flat_map(run => [run.start(), run.end()]) {
    if joint != @start and not starts.has(joint) { starts.push(joint) }
  }

  starts.sorted_by(joint => (joint.x, joint.y))
}

// All that can be done now, with the ways on first.
pub fn Bending.moves(self) -> List<Move> {
  @ways_on().map(way => Move.lay(way)) + @starts().map(joint => Move.start(joint))
}

// The tube that's being laid or is next, counting from 1. Once they're used up, it's the last.
pub fn Bending.tube_number(self) -> Int { @tubes.size + Int(@may_start()) }

pub fn Bending.is_untouched(self) -> Bool { @laid.is_empty() and @start is none }

pub fn Bending.is_out_of_tubes(self) -> Bool { @moves().is_empty() and not @bare.is_empty() }

// Returns false if the rules don't allow the move.
pub fn Bending.make(edit self, move: Move) -> Bool {
  claim @sign == old @sign
  claim result or identical(self, old self)

  // The tubes take just the run that was asked for, in its direction, after all the earlier ones.
  claim if result and move is :lay(way) {
    steps_of(@tubes) == steps_of(old @tubes) + way.steps
  } else {
    @tubes == old @tubes
  }

  match move {
    :start(joint) => {
      if not @starts().has(joint) { return false }
      @start = joint
      true
    }
    :lay(way) => @lay(way)
  }
}

spec fn steps_of(tubes: [Tube]) -> [Step] { tubes.flat_map(tube => tube.steps) }

fn Bending.lay(edit self, way: Run) -> Bool {
  if @tip() != way.start() { return false }
  at = @bare.find_where(run => run == way or run.reversed() == way) else return false
  _ = @bare.remove(at)
  @laid.push(way)
  if @start.take() is none {
    last = @tubes.size - 1
    @tubes[last] = @tubes[last].followed_by(way)
  } else {
    @tubes.push(way)
  }

  true
}

// The bending as it was before its last few runs. A tube's start goes with its first run.
pub fn Bending.without_last(self, count: Size) -> Bending {
  require count <= @laid.size

  var earlier = Bending { sign: @sign, runs: @runs, bare: @runs }
  for way in @laid[..@laid.size - count] {
    if earlier.tip() is none { _ = earlier.make(:start(way.start())) }
    _ = earlier.lay(way)
  }

  earlier
}

// The sign with these tubes, once no run is bare.
pub fn Bending.finished(self) -> Sign? {
  claim (result is none) == (@bare.size > 0)
  claim if result is some(bent) {
    bent.word == @sign.word
      and bent.heights == @sign.heights
      and bent.tubes == @tubes
      and bent.is_by_hand
  }

  if @bare.is_empty() { @sign.bent(@tubes) } else { none }
}
