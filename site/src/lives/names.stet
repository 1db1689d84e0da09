// A town, with some names that a girl born there might have.
pub data Origin { home: Text, first_names: List<Text>, surnames: List<Text> }

fn origin(home: Str, take first_names: List<Text>, take surnames: List<Text>) -> Origin {
  Origin { home, first_names, surnames }
}

pub const origins: List<Origin> = [
  origin("Odessa", ["Zinaida", "Lidia", "Raisa"], ["Voronets", "Belskaya", "Orlik"]),
  origin("Szeged", ["Ilona", "Piroska", "Etelka"], ["Halmos", "Vadas", "Szendrey"]),
  origin("Lublin", ["Halina", "Wanda", "Felicja"], ["Sikorska", "Jaskier", "Morawa"]),
  origin("Trieste", ["Nives", "Ottavia", "Delfina"], ["Castellan", "Morpurgo", "Vidali"]),
  origin("Riga", ["Mirdza", "Elza", "Zelma"], ["Kalnins", "Lazda", "Strauta"]),
  origin("Ostend", ["Odile", "Berthe", "Maud"], ["Verlinden", "Lacroix", "Aerts"]),
]

pub const cities: List<Text> = [
  "Lisbon", "Vienna", "Buenos Aires", "Marseille", "Prague", "Alexandria", "Montevideo", "Athens",
  "Havana", "Istanbul",
]

pub const roles: List<Text> = ["Giselle", "Firebird", "Salome", "Ondine", "Coppélia", "Medea"]
