// Races that are small enough to work out by hand.
import ./race { Estimate, Pile, Race, Votes }

// Ames has 2,000 votes, Bell 1,700 and Cruz 300. From 1,200 to 2,800 ballots remain.
//
//   Pile                  Counted           Shares       Remaining
//   Port · Election day    400 500 100      40 50 10     200 to   600
//   Port · Mail            300 600 100      30 60 10     600 to 1,400
//   Vale · Election day  1,300 600 100      65 30  5     100 to   300
//   Vale · Mail          nothing yet                     300 to   500
pub fn small_race() -> Race {
  Race {
    title: "Mayor",
    candidates: ["Ames", "Bell", "Cruz"],
    piles: [
      Pile {
        id: 1,
        district: "Port",
        area: :city,
        kind: :election_day,
        counted: [400, 500, 100],
        remaining: Estimate { low: 200, high: 600 },
      },
      Pile {
        id: 2,
        district: "Port",
        area: :city,
        kind: :mail,
        counted: [300, 600, 100],
        remaining: Estimate { low: 600, high: 1400 },
      },
      Pile {
        id: 3,
        district: "Vale",
        area: :rural,
        kind: :election_day,
        counted: [1300, 600, 100],
        remaining: Estimate { low: 100, high: 300 },
      },
      Pile {
        id: 4,
        district: "Vale",
        area: :rural,
        kind: :mail,
        counted: [0, 0, 0],
        remaining: Estimate { low: 300, high: 500 },
      },
    ],
  }
}

// A race whose only pile is Port's mail, with as many of Ames, Bell, Cruz and Dunn as `counted` has
// votes for.
pub fn one_pile(counted: List<Int>, low: Votes, high: Votes) -> Race {
  names: List<Text> = ["Ames", "Bell", "Cruz", "Dunn"]
  remaining = Estimate { low, high }
  pile = Pile { id: 1, district: "Port", area: :city, kind: :mail, counted, remaining }
  Race { title: "Mayor", candidates: names[..counted.size], piles: [pile] }
}

// Ames has 9,000 votes and Bell 6,000. Bell's "Needs, if all swing" is 41.1% in Vale, and 71.1% in
// Port.
pub fn two_piles() -> Race {
  vale = Pile {
    id: 0,
    district: "Vale",
    area: :rural,
    kind: :election_day,
    counted: [7000, 3000],
    remaining: Estimate { low: 1000, high: 3000 },
  }

  port = one_pile([2000, 3000], 6000, 10_000)
  Race { ..port, piles: [vale, port.piles[0]] }
}

pub fn confirmed(race: Race) -> Race { Race { ..race, is_confirmed: true } }

// Ames leads by 1,000 votes with at most 900 ballots left, and the call is confirmed.
pub fn called_race() -> Race { confirmed(one_pile([5000, 4000], 500, 900)) }
