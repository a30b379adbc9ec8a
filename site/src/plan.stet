// The design that's being worked on. It's saved in the browser, and its changes can be undone.
import storage
import extra/undo
import ./rules/design { Design, Wall }
import ./rules/shade { Day }

// This has a gap in its shade and a doghouse by the fence, so that there's something to mend.
pub const example = Design {
  facing: 20,
  walls: [Wall { side: :left, gap: 60, height: 280, length: 450 }],
  gate_at: 400,
  cover: :dense_cloth,
  cover_reach: 150,
  house: :gabled,
  house_left: 400,
  house_front: 280,
}

live saved = storage.slot("design", example, on.outside_change: forget_changes())

// What the design looks like partway through a drag. It's saved, as one step, when that ends.
var draft: Design? = none
var history = empty_history()

// It forgets no step, since Start over promises that Undo brings the design back.
fn empty_history() -> undo.History<Design> { undo.History<Design>.new(max_steps: Size.largest()) }

pub live settled = @saved.value
pub live current = @draft else @settled
pub live day = Day(@current)
pub live can_undo = @history.can_undo()
pub live can_redo = @history.can_redo()

// Whether the example is standing in for a save that can't be read. On a full disk, that save stays
// after the design has been changed.
pub live is_save_unreadable = @saved.is_unreadable and @settled == example

// This replaces any draft, so that one finger never saves what another is still dragging.
pub fn preview(make_change: fn(edit Design)) {
  var design = @settled
  make_change(edit design)
  @draft = design
}

pub fn commit() {
  design = @draft.take() else return
  if design == @settled { return }
  @history.record(@settled)
  @saved.set(design)
}

pub fn discard() { @draft = none }

pub fn change(make_change: fn(edit Design)) {
  preview(make_change)
  commit()
}

pub fn go_back() {
  commit()
  var design = copy @settled
  if @history.undo(edit design) { @saved.set(design) }
}

pub fn go_forward() {
  commit()
  var design = copy @settled
  if @history.redo(edit design) { @saved.set(design) }
}

// Another tab has changed the design, and an undo here would erase its work.
fn forget_changes() {
  @draft = none
  @history.clear()
}
