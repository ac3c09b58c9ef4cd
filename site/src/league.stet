// The people of the league. All of them are invented.
import json { Json }

pub const league_name = "Friday Mixed Fours"
pub const house_name = "Starlite Lanes"
pub const team_size = 4
pub const pair_count = 6

pub type Average = Int where 0 <= it <= 300

// A place in a team's order, from the lead-off bowler to the anchor.
pub type Position = Int where 0 <= it < team_size

// Pairs are numbered along the house, so 0 is lanes 1 and 2.
pub type PairNumber = Int where 0 <= it < pair_count

pub data Bowler { name: Text, average: Average }
pub data Team { name: Text, bowlers: [Bowler; team_size] }

// The substitutes belong to the whole league, and any team may borrow one.
pub table Substitute | full_name: Str  | average: Average {
  marv               | "Marv Delaney"  | 188
  priya              | "Priya Raman"   | 164
  gus                | "Gus Lindqvist" | 141
  june               | "June Abara"    | 119
}

pub Substitute is Json

// The teams are in lane order, so each two of them share a pair.
pub const teams: List<Team> = [
  team("Alley Cats", [
    ("Bea Novak", 152), ("Hal Brandt", 171), ("Mina Cho", 139), ("Otis Reed", 194),
  ]),
  team("Split Ends", [
    ("Carla Diaz", 147), ("Ned Foley", 160), ("Ruth Amsel", 133), ("Vic Tran", 183),
  ]),
  team("Gutter Queens", [
    ("Flo Baptiste", 158), ("Dot Kowalski", 167), ("Ida Moss", 144), ("Pearl Singh", 179),
  ]),
  team("Pin Pushers", [
    ("Abe Lerner", 149), ("Joy Okafor", 162), ("Stan Pruitt", 155), ("Tess Malone", 176),
  ]),
  team("Spare Parts", [
    ("Lou Ferrante", 181), ("Kim Sato", 126), ("Earl Hobbs", 168), ("Nina Petrov", 157),
  ]),
  team("Holy Rollers", [
    ("Grace Obi", 173), ("Tom Keane", 165), ("Alma Ruiz", 150), ("Cy Whitlock", 201),
  ]),
  team("Night Owls", [
    ("Edie Marsh", 138), ("Omar Haddad", 177), ("Sue Yoder", 146), ("Buck Tanner", 169),
  ]),
  team("Turkey Hunters", [
    ("Fran Doyle", 154), ("Ray Ortiz", 186), ("Lena Ortiz", 148), ("Moe Sandler", 190),
  ]),
  team("Lane Rangers", [
    ("Hank Boyd", 163), ("Wen Liu", 172), ("Patty Quinn", 129), ("Sal Greco", 185),
  ]),
  team("Lucky Strikes", [
    ("Rosa Vega", 156), ("Del Carver", 143), ("Ivy Mensah", 170), ("Chet Olsen", 180),
  ]),
  team("King Pins", [
    ("Max Adler", 192), ("Cora Finch", 161), ("Raj Patel", 174), ("Lil Dupree", 198),
  ]),
  team("Slow Hooks", [
    ("Opal Green", 135), ("Ben Asante", 159), ("Meg Rourke", 142), ("Walt Nakamura", 182),
  ]),
]

// These bowlers haven't signed in at the door when the secretary begins. Everyone else has.
pub const not_signed_in: List<Text> = ["Dot Kowalski", "Ray Ortiz", "Lena Ortiz", "Walt Nakamura"]

fn team(name: Str, roster: [(Str, Average); team_size]) -> Team {
  [first, second, third, anchor] = roster
  Team { name, bowlers: [bowler(first), bowler(second), bowler(third), bowler(anchor)] }
}

fn bowler(entry: (Str, Average)) -> Bowler { Bowler { name: entry.0, average: entry.1 } }

pub fn lanes(number: PairNumber) -> Text { "{2 * number + 1}–{2 * number + 2}" }

expect lanes(0) == "1–2" and lanes(5) == "11–12"
expect teams.size == 2 * pair_count

test "no two people share a name, since the page knows them by it" {
  regulars = teams.flat_map(team => team.bowlers.map(bowler => bowler.name))
  names = regulars + Substitute.all.map(substitute => Text(substitute.full_name))
  expect Set.of(names).size == names.size
  expect not_signed_in.all(name => regulars.has(name))
}
