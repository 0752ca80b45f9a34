// Clubs for the tests to start from.
import ./club { Club }

const names = ["Ana", "Beto", "Caro", "Dani", "Elena", "Fela", "Goyo", "Hilda", "Iván", "Juana"]

// Everyone is here, and seated in the order of their ids.
pub fn club_of(size: Size) -> Club {
  var club = Club.new()
  for id in 0..size {
    name: Text = if id < names.size { names[id] } else { "Player {id + 1}" }
    club.set_present(club.add_player(name), true)
  }

  club
}

// Has played so many rounds in the same seats, but for the rests.
pub fn club_after(size: Size, round_count: Size) -> Club {
  var club = club_of(size)
  for _ in 0..round_count { club.start_round() }
  club
}
