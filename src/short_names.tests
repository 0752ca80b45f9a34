fn shortened(names: [Text], width: Int) -> List<Text> {
  var club = Club.new()
  for name in names { _ = club.add_player(name) }
  List.filled_by(names.size, player => of(club, player, width))
}

expect shortened(["Ana", "María Caridad González"], 9) == ["Ana", "María Ca…"]

expect shortened(["José Luis P", "José Luis G", "José Luis"], 9)
  == ["J Luis P", "J Luis G", "José Luis"]

expect shortened(["María Caridad González", "María Caridad Rodríguez"], 9)
  == ["MC Gonzá…", "MC Rodrí…"]

expect shortened(["Maximiliano", "Maximiliana"], 9) == ["Maxi…iano", "Maxi…iana"]
expect shortened(["Maximiliano Pérez", "Maximiliana Pérez"], 9) == ["Maximi…#1", "Maximi…#2"]
