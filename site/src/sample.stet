// The invented race that a first visit opens with. Whitlock leads on the rural districts, which
// count quickly, while most of the cities' mail is still in its envelopes.
import ./desk { Desk, Saved }
import ./moves { after }
import ./race { Area, Estimate, Kind, Pile, Race, Votes }
import ./scenario { Scenario }

// Each row has a district, its area, a ballot type, the counted votes, and the low and high
// estimates.
const rows: List<(Text, Area, Kind, List<Int>, Votes, Votes)> = [
  ("Port Ansel", :city, :election_day, [11_824, 15_961, 1843], 7000, 13_000),
  ("Port Ansel", :city, :mail, [2312, 4869, 421], 15_000, 27_000),
  ("Port Ansel", :city, :provisional, [0, 0, 0], 1000, 4000),
  ("Eastgate", :city, :election_day, [9137, 10_733, 1388], 3000, 6000),
  ("Eastgate", :city, :mail, [1764, 3018, 307], 9000, 16_000),
  ("Linden Hills", :suburb, :election_day, [17_452, 14_206, 2079], 1000, 2000),
  ("Linden Hills", :suburb, :early, [6918, 6483, 762], 0, 0),
  ("Linden Hills", :suburb, :mail, [3381, 3907, 454], 8000, 14_000),
  ("Corry Flats", :rural, :election_day, [17_935, 8142, 1311], 500, 1500),
  ("Corry Flats", :rural, :mail, [2243, 1688, 209], 3000, 5000),
  ("High Tarn", :rural, :election_day, [14_486, 5417, 876], 0, 500),
  ("High Tarn", :rural, :mail, [1509, 1024, 133], 1500, 3000),
]

pub fn desk() -> Desk {
  race = sample_race()
  (okafor, port_ansel_mail) = (1, 1)
  mail_surge = after(race, Scenario {}, :share(port_ansel_mail, okafor, 710, :same_kind))
  thin_cities = after(race, Scenario {}, :turnout(port_ansel_mail, 5, :same_area))
  full_cities = after(race, Scenario {}, :turnout(port_ansel_mail, 95, :same_area))

  Desk {
    race,
    saved: [
      Saved { name: "Late mail breaks for Okafor", scenario: mail_surge },
      Saved { name: "The cities come in light", scenario: thin_cities },
      Saved { name: "The cities come in heavy", scenario: full_cities },
    ],
  }
}

fn sample_race() -> Race {
  var piles = List<Pile>()
  for id, (district, area, kind, counted, low, high) in rows {
    piles.push(Pile { id, district, area, kind, counted, remaining: Estimate { low, high } })
  }

  Race { title: "Tamarack County Executive", candidates: ["Whitlock", "Okafor", "Reyes"], piles }
}
