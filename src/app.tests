// Starts the app on a game that a test has set up.
pub fn playing(game: Game) -> App { App { seed: 1, game } }
