// Returns the app for a game that's under way, with nothing penciled.
pub fn resume(current: Game) -> App { App { game: current } }
