// All that a person chooses, and where that puts each thing on the ground. Lengths are in
// centimeters.
//
// A position is kept as it was asked for, and is fitted to the run when it's read. So making the
// run smaller and then larger again puts everything back.
import json { Json }
import ./fence { Fence, LongestPanel, gate_width }
import ./geometry { Point, Rect, Side, covers }
import ./local_clock { LocalClock }
import ./outline { Depth, Outline, Width, panel_step }
import ./parts { Cover, DigGuard, Doghouse, Style }
import ./periods { Period, Periods }

pub const max_walls = 4
const wall_thickness = 30

pub type Latitude = F64 where -90.0 <= it <= 90.0, "Give a latitude from -90 to 90."
pub type Bearing = Int where 0 <= it < 360
pub type DayOfYear = Int where 1 <= it <= 365
pub type FenceHeight = Int where 150 <= it <= 240
pub type Along = Int where 0 <= it <= 1000 and it % panel_step == 0
pub type Place = Int where 0 <= it <= 1000
pub type LegLength = Int where 0 <= it <= 30 and it % 10 == 0

pub type DogLength = Int where 80 <= it <= 150
pub type DogWidth = Int where 50 <= it <= 90
pub type DogHeight = Int where 20 <= it <= 40
pub type Jump = Int where 120 <= it <= 200
pub type Leap = Int where 50 <= it <= 250

// Its length, width and height are those of the block that it fills, lying on its side. It can get
// over anything that's `jump` above where it stands, and `leap` away.
pub data Dog {
  length: DogLength = 110,
  width: DogWidth = 70,
  height: DogHeight = 30,
  jump: Jump = 150,
  leap: Leap = 120,
}

pub type WallGap = Int where 0 <= it <= 500
pub type WallHeight = Int where 100 <= it <= 900
pub type WallLength = Int where 100 <= it <= 1200
pub type WallShift = Int where -500 <= it <= 500

// A wall is parallel to one side of the run. `shift` moves it along from that side's middle.
pub data Wall {
  side: Side,
  gap: WallGap = 100,
  height: WallHeight = 250,
  length: WallLength = 500,
  shift: WallShift = 0,
}

pub type Walls = List<Wall> where it.size <= max_walls

pub data Styles {
  front: Style = :mesh,
  right: Style = :mesh,
  back: Style = :mesh,
  left: Style = :mesh,
}

pub data Design {
  latitude: Latitude = 45.0,
  // The compass bearing that the run's front looks out on.
  facing: Bearing = 180,
  day: DayOfYear = 202,
  walls: Walls = [],
  width: Width = 600,
  depth: Depth = 400,
  height: FenceHeight = 180,
  longest_panel: LongestPanel = 200,
  styles: Styles = Styles {},
  gate_side: Side = :front,
  gate_at: Along = 100,
  has_double_gate: Bool = true,
  dig_guard: DigGuard = :apron,
  cover: Cover = :open,
  // The cover lies on top of the fence. It spans the run, from this side to `cover_reach` away.
  cover_side: Side = :left,
  cover_reach: Along = 200,
  house: Doghouse = :no_house,
  house_left: Place = 250,
  house_front: Place = 160,
  is_house_turned: Bool = false,
  // 0 is no legs. This is kept while there's no doghouse, so go by `legs` and `house_lift`.
  leg_length: LegLength = 0,
  dog: Dog = Dog {},
  clock: LocalClock = LocalClock {},
  // These are kept while the clock is off, so judge a day by `hours_out`.
  periods: Periods = [],
}

pub Dog is Json
pub Wall is Json
pub Styles is Json
pub Design is Json

pub fn Styles.on(self, side: Side) -> Style {
  match side {
    :front => @front
    :right => @right
    :back => @back
    :left => @left
  }
}

pub fn Styles.set(edit self, side: Side, style: Style) {
  match side {
    :front => @front = style
    :right => @right = style
    :back => @back = style
    :left => @left = style
  }
}

// The periods that count. If there are none, the whole day is judged.
pub fn Design.hours_out(self) -> List<Period> {
  if @clock.is_on { @periods } else { [] }
}

pub fn Design.has_hours_out(self) -> Bool { not @hours_out().is_empty() }

// The same design, with no clock and no hours out.
pub spec fn in_sun_time(design: Design) -> Design {
  Design { ..design, clock: LocalClock {}, periods: [] }
}

// The same design, with its doghouse on the ground.
pub spec fn without_legs(design: Design) -> Design { Design { ..design, leg_length: 0 } }

pub spec fn has_legs(design: Design) -> Bool { design.house != :no_house and design.leg_length > 0 }

pub fn Design.outline(self) -> Outline { Outline { width: @width, depth: @depth } }

pub fn Design.floor(self) -> Rect { @outline().floor() }

pub fn Design.last_gate_place(self) -> Int { @outline().length_of(@gate_side) - gate_width }

pub fn Design.gate_place(self) -> Int { min(@gate_at, @last_gate_place()) }

pub fn Design.fence(self) -> Fence { Fence(@outline(), @longest_panel, @gate_side, @gate_place()) }

// The point that's `along` the gate from its first post, and `out` from the run.
pub fn Design.by_gate(self, along: Int, out: Int) -> Point {
  @outline().beside(@gate_side, @gate_place() + along, out)
}

// The doghouse's size from left to right, and from front to back.
pub fn Design.house_size(self) -> (Int, Int) {
  if @is_house_turned { (@house.width, @house.length) } else { (@house.length, @house.width) }
}

pub fn Design.house_base(self) -> Rect? {
  claim (result is none) == (@house == :no_house)
  claim if result is some(base) {
    @floor().holds(base) and (base.width(), base.depth()) == @house_size()
  }

  // It's where it was put, or else against the fence.
  claim if result is some(base) {
    (base.left == @house_left or base.left < @house_left and base.right == @width)
      and (base.front == @house_front or base.front < @house_front and base.back == @depth)
  }

  if @house == :no_house { return none }
  (across, deep) = @house_size()
  left = min(@house_left, @width - across)
  front = min(@house_front, @depth - deep)
  Rect { left, front, right: left + across, back: front + deep }
}

// How far the doghouse's floor is above the ground.
pub fn Design.house_lift(self) -> Int {
  claim result == if has_legs(self) { @leg_length } else { 0 }

  if @house == :no_house { 0 } else { @leg_length }
}

// How far its eaves are above the ground, and the top of its roof.
pub fn Design.house_eaves(self) -> Int { @house_lift() + @house.eaves }

pub fn Design.house_top(self) -> Int {
  // No legs push a doghouse through the cover, or above the fence.
  claim result <= @height

  @house_lift() + @house.height
}

// The corners that have a leg under them. The model draws these, and the kit counts them.
pub fn Design.legs(self) -> List<Point> {
  claim result.size == if has_legs(self) { 4 } else { 0 }
  claim if has_legs(self) and without_legs(self).house_base() is some(base) {
    every x in [base.left, base.right] {
      every y in [base.front, base.back] { result.has(Point { x, y }) }
    }
  }

  base = @house_base() else return []
  if @leg_length == 0 { [] } else { base.corners() }
}

// Puts the doghouse's front left corner as near to `place` as the fence allows.
pub fn Design.with_house_at(self, place: Point) -> Design {
  (across, deep) = @house_size()
  Design {
    ..copy self,
    house_left: place.x.clamp(0, @width - across),
    house_front: place.y.clamp(0, @depth - deep),
  }
}

pub fn Design.full_cover_reach(self) -> Int {
  if @cover_side.is_across() { @depth } else { @width }
}

pub fn Design.cover_length(self) -> Int {
  if @cover == :open { 0 } else { @cover_reach.clamp(panel_step, @full_cover_reach()) }
}

// Whether the cover is over a square centimeter of the run. It's at least one panel step long.
spec fn is_under_cover(design: Design, at: Point) -> Bool {
  distance = match design.cover_side {
    :front => at.y
    :right => design.width - 1 - at.x
    :back => design.depth - 1 - at.y
    :left => at.x
  }

  design.cover != :open and distance < max(design.cover_reach, panel_step)
}

pub fn Design.covered_area(self) -> Rect? {
  claim every at: Point {
    (result is some(area) and covers(area, at))
      == (covers(@floor(), at) and is_under_cover(self, at))
  }

  if @cover == :open { return none }
  @band(0, @cover_length())
}

// The part of the run that has nothing over it to keep a dog in.
pub fn Design.unroofed_area(self) -> Rect? {
  claim every at: Point {
    (result is some(open) and covers(open, at))
      == (covers(@floor(), at) and not (@cover == :solid_roof and is_under_cover(self, at)))
  }

  // It goes right across the run, one way or the other.
  claim if result is some(open) {
    @floor().holds(open)
      and open.left < open.right
      and open.front < open.back
      and (open.left == 0 and open.right == @width or open.front == 0 and open.back == @depth)
  }

  if not @cover.stops_dog { return @floor() }
  if @cover_length() == @full_cover_reach() { return none }
  @band(@cover_length(), @full_cover_reach())
}

// The ground that's between two distances from the cover's side.
fn Design.band(self, near: Int, far: Int) -> Rect {
  outline = @outline()
  Rect.between(
    outline.beside(@cover_side, 0, -near),
    outline.beside(@cover_side, outline.length_of(@cover_side), -far),
  )
}

pub fn Design.wall_base(self, wall: Wall) -> Rect {
  outline = @outline()
  start = (outline.length_of(wall.side) - wall.length) / 2 + wall.shift
  Rect.between(
    outline.beside(wall.side, start, wall.gap),
    outline.beside(wall.side, start + wall.length, wall.gap + wall_thickness),
  )
}
