// The league that's played until she saves her own, and in a rehearsal.
import ./league { Average, Bowler, Lanes, League, Match, Substitute, Team, team_size }

pub const invented_league = League {
  name: "Friday Mixed Fours",
  house: "Starlite Lanes",
  time: 18 * 60 + 30,
  teams,
  substitutes: [marv, priya, gus, june],
  matches: List.filled_by(teams.size / 2, i => Match {
    lanes: Lanes { odd: 2 * i + 1 },
    left: 2 * i,
    right: 2 * i + 1,
  }),
}

// The teams are in lane order, so each two of them share a pair.
pub const teams: List<Team> = [
  team("Alley Cats", [
    ("Bea Novak", 152), ("Hal Brandt", 171), ("Mina Cho", 139), ("Otis Reed", 194),
  ]),
  team("Split Ends", [
    ("Carla Diaz", 147), ("Ned Foley", 160), ("Ruth Amsel", 133), ("Vic Tran", 183),
  ]),
  team("Gutter Queens", [
    ("Flo Baptiste", 158), ("Dot Kowalski", 167), ("Ida Moss", 144), ("Pearl Singh", 179),
  ]),
  team("Pin Pushers", [
    ("Abe Lerner", 149), ("Joy Okafor", 162), ("Stan Pruitt", 155), ("Tess Malone", 176),
  ]),
  team("Spare Parts", [
    ("Lou Ferrante", 181), ("Kim Sato", 126), ("Earl Hobbs", 168), ("Nina Petrov", 157),
  ]),
  team("Holy Rollers", [
    ("Grace Obi", 173), ("Tom Keane", 165), ("Alma Ruiz", 150), ("Cy Whitlock", 201),
  ]),
  team("Night Owls", [
    ("Edie Marsh", 138), ("Omar Haddad", 177), ("Sue Yoder", 146), ("Buck Tanner", 169),
  ]),
  team("Turkey Hunters", [
    ("Fran Doyle", 154), ("Ray Ortiz", 186), ("Lena Ortiz", 148), ("Moe Sandler", 190),
  ]),
  team("Lane Rangers", [
    ("Hank Boyd", 163), ("Wen Liu", 172), ("Patty Quinn", 129), ("Sal Greco", 185),
  ]),
  team("Lucky Strikes", [
    ("Rosa Vega", 156), ("Del Carver", 143), ("Ivy Mensah", 170), ("Chet Olsen", 180),
  ]),
  team("King Pins", [
    ("Max Adler", 192), ("Cora Finch", 161), ("Raj Patel", 174), ("Lil Dupree", 198),
  ]),
  team("Slow Hooks", [
    ("Opal Green", 135), ("Ben Asante", 159), ("Meg Rourke", 142), ("Walt Nakamura", 182),
  ]),
]

pub const marv = Substitute { name: "Marv Delaney", average: 188 }
pub const priya = Substitute { name: "Priya Raman", average: 164 }
pub const gus = Substitute { name: "Gus Lindqvist", average: 141 }
pub const june = Substitute { name: "June Abara", average: 119 }

// These bowlers haven't signed in at the door when the secretary begins. Everyone else has.
pub const not_signed_in: List<Text> = ["Dot Kowalski", "Ray Ortiz", "Lena Ortiz", "Walt Nakamura"]

pub fn team(name: Str, roster: [(Str, Average); team_size]) -> Team {
  [first, second, third, anchor] = roster
  Team { name, bowlers: [bowler(first), bowler(second), bowler(third), bowler(anchor)] }
}

fn bowler(entry: (Str, Average)) -> Bowler { Bowler { name: entry.0, average: entry.1 } }

expect not_signed_in.all(name => teams.any(team => team.bowlers.any(it => it.name == name)))
expect invented_league.names_differ()
