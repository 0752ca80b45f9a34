import random { Rng }
import ./samples { club_named }

fn shortened(names: [Text], width: Int) -> List<Text> {
  club = club_named(names)
  List.filled_by(names.size, player => of(club, player, width))
}

expect shortened(["Ana", "María Caridad González"], 9) == ["Ana", "María Ca…"]

expect shortened(["José Luis P", "José Luis G", "José Luis"], 9)
  == ["J Luis P", "J Luis G", "José Luis"]

expect shortened(["María Caridad González", "María Caridad Rodríguez"], 9)
  == ["MC Gonzá…", "MC Rodrí…"]

expect shortened(["Maximiliano", "Maximiliana"], 9) == ["Maxi…iano", "Maxi…iana"]
expect shortened(["Maximiliano Pérez", "Maximiliana Pérez"], 9) == ["Maximi…#1", "Maximi…#2"]

expect shortened(["Juan Carlos", "Juan Carlos P"], 12) == ["Juan Carlos", "J Carlos P"]
expect shortened(["Juan Carlos", "Juan Carlos P"], 9) == ["J Carlos", "JC P"]
expect shortened(["Alejandro", "Alejandro Rodríguez"], 11) == ["Alejandro", "A Rodríguez"]
expect shortened(["Alejandro", "Alejandro P"], 9) == ["Alejandro", "Alejan… P"]
expect shortened(["Alejandro P", "Alejandra P"], 6) == ["Al…P#1", "Al…P#2"]

expect shortened(["Maximiliano Pérez", "Maximiliana Pérez", "Maximi #1"], 9)
  == ["Maxim…##1", "Maximi…#2", "Maximi #1"]

const initials: List<Text> = ["P", "G", "R."]

// Most of these names are another's with a word added.
fn club_of_namesakes(edit rng: Rng) -> Club {
  given: List<Text> = [
    "Juan Carlos", "juan carlos", "Juancarlos", "J Carlos", "Julio César", "Alejandro", "Alejandra",
    "Ale", "Ale #2", "Mariano", "Marisela", "李小龙李小龙",
  ]
  added = initials + ["Pérez", "Rodríguez", "de la Paz", "#1", "#2", "…"]
  var club = Club.new()
  while club.players.size < 6 {
    var name = copy given[rng.below(given.size)]
    if rng.below(3) > 0 and rng.choice(club.players) is some(namesake) {
      name = "{namesake.name} {added[rng.below(added.size)]}"
    }

    _ = club.add_player(name) catch _ { continue }
  }

  club
}

fn bare(text: Str) -> Text { text.replace("…", "").replace(" ", "") }

test "a shortened name differs from every other at any width, by more than … and spaces" (
  seed: u32,
) {
  var rng = random.new(seed)
  club = club_of_namesakes(edit rng)
  shown = List.filled_by(6, player => List.filled_by(31, width => of(club, player, width)))
  for id, player in club.players {
    own = shown[id].filter(text => text != player.name).map(text => bare(text))
    for other in 0..6 {
      if other == id { continue }
      for text in shown[other] + [Text(club.name(other))] { expect not own.has(bare(text)) }
    }
  }
}

test "a name fits any column, and keeps the initial that was added to another's" (seed: u32) {
  var rng = random.new(seed)
  club = club_of_namesakes(edit rng)

  // At 60 columns, the narrowest column of names has six.
  for width in 6..=30 {
    for id, player in club.players {
      shown = of(club, id, width)
      expect unicode.display_width(shown) <= width
      for initial in initials {
        if club.players.any(other => player.name == "{other.name} {initial}") {
          expect shown.ends_with(initial) or shown.contains("{initial}#")
        }
      }
    }
  }
}
