// What the screen shows, and what each key does.
import extra/term_ui as ui
import ./plan
import ./room { Place, Rooms }

pub fn show(rooms: Rooms, courier: Place) {
  ui.label("Seven Rooms Remembered")
  ui.canvas((edit frame) => plan.draw(edit frame, rooms, courier))
  if ui.is_pressed(:char('q'), help: "quit") { ui.quit() }
  ui.key_help()
}
