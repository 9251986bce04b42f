// Runs the view with no terminal, and with nothing saved.
import extra/term_ui as ui
import /src/app { App }
import /src/game { Game }
import /src/typing { Backlog, Typing }
import /src/view
import ./screen { Screen }

// Presses these keys, and returns what the screen then shows.
pub fn press(edit state: App, keys: Str, size: (Int, Int) = (80, 24)) -> Screen {
  var session = ui.Session.new(size)
  session.send_keys(keys, uses_alt: false)
  draw(edit session, edit state)
}

// The game that these keys lead to.
pub fn game_after(take state: App, keys: Str) -> Game {
  _ = press(edit state, keys)
  state.game
}

// Plays the keys that this session has waiting, for a test that keeps a session of its own.
pub fn draw(edit session: ui.Session, edit state: App) -> Screen {
  with Typing = Backlog.new() {
    Screen.new(session.render((edit provider) => with ui.View = edit provider {
      view.show(edit state, (edit current, input) => current.handle(input))

      // She sees the screen after each key, so each is a burst of its own. With no terminal,
      // nothing else would end it, and a costly yes would never count.
      Typing.end_burst()
    }))
  }
}
