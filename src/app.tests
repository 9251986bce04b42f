// Starts the app on a game that a test has set up.
pub fn playing(game: Game) -> App { App { palace: 1, game } }
