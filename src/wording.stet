// What the program says to a trader.
import ./schedules { Schedule }
import ./store { Problem }

pub fn schedule(shown: Schedule) -> Text { "{shown.ship}: free at {shown.free_at()}" }

pub fn problem(met: Problem) -> Text {
  match met {
    :no_desk => "there's no desk in that folder: choose another with --desk, or make one with init"
    :desk_exists => "there's already a desk in that folder"
    :no_such_ship(name) => "there's no ship called {name}"
    :ship_exists(name) => "there's already a ship called {name}"
    :busy(what) => "{what} is locked by another command"
    :damaged(file, reason) => "{file} is damaged: {reason}"
  }
}
