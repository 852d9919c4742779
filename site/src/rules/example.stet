// A made-up dossier to look around in. Its dates follow today, so its trip is always still to come.
import ./countries { Country }
import ./crossings { Crossing }
import ./days { Day }
import ./dossier { Dossier, unsaved }
import ./limits { Length, Limit }
import ./plan { Trip }

// Each is how many days ago she crossed, the country that she left, the one she entered, and a
// note.
const stamps: List<(Int, Country?, Country?, Text)> = [
  (1500, none, "AR", "First stamp in the new passport"),
  (1440, "AR", none, "Night flight from Ezeiza"),
  (1439, none, "IT", "To find Nonno’s birth record"),
  (1385, "IT", "AR", ""),
  (1290, "AR", none, ""),
  (1289, none, "IT", "Moved to Turin"),
  (1150, "IT", "GB", "Course in Leeds"),
  (1131, "GB", "IT", ""),
  (1010, "IT", "AR", "Mamá’s sixtieth"),
  (968, "AR", "IT", ""),
  (850, "IT", "CH", "A day in Lugano"),
  (850, "CH", "IT", ""),
  (700, "IT", "AR", ""),
  (640, "AR", "IT", ""),
  (460, "IT", "GB", "Came back through the e-gates"),
  (425, "IT", "AR", ""),
  (395, "AR", "IT", ""),
  (150, "IT", "AR", "Apostilles and translations"),
  (85, "AR", "IT", ""),
]

pub fn as_of(today: Day) -> Dossier {
  var example = Dossier {}
  for at, (days_ago, left, entered, note) in stamps {
    is_still_there = at == stamps.size - 1
    crossing = Crossing { id: unsaved, day: today - days_ago, left, entered, note, is_still_there }
    example.apply(:put_crossing(crossing))
  }

  for limit in limits_since(today - 1289) { example.apply(:put_limit(limit)) }
  example.apply(:put_trip(Trip {
    id: unsaved,
    country: "AR",
    first: today + 40,
    last: today + 114,
  }))

  example
}

fn limits_since(since: Day) -> List<Limit> {
  [
    Limit {
      id: unsaved,
      name: "Time abroad",
      area: ["IT"],
      rule: :absent(:rolling(Length { amount: 365, unit: :days })),
      most: 115,
      since,
    },
    Limit {
      id: unsaved,
      name: "Visits home",
      area: ["AR"],
      rule: :present(:rolling(Length { amount: 180, unit: :days })),
      most: 90,
      since,
    },
    Limit {
      id: unsaved,
      name: "Residence",
      area: ["IT"],
      rule: :residence(Length { amount: 4, unit: :years }),
      most: 90,
      since,
    },
  ]
}
