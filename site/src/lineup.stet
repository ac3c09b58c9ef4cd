// One team's four places, what each counts for, and whether they make a legal lineup.
import json { Json }
import ./house_rules { absentee_penalty, fewest_players, fewest_regulars, last_catch_up_frame }
import ./league { Average, Bowler, Substitute, Team, team_size }

// A place always holds exactly one of these. Until its bowler is here, that's an absentee score.
pub type Holder = bowler | substitute(Substitute) | absentee
pub Holder is Json

// A bowler who is sitting out has arrived, but too late for the first game.
pub data Place { regular: Bowler, holder: Holder, is_sitting_out: Bool = false }

pub type Frame = Int where 1 <= it <= 10

pub fn absentee_score(bowler: Bowler) -> Average { max(bowler.average - absentee_penalty, 0) }

// What the place adds to its team's total, from which the handicap is worked out.
pub fn Place.pins(self) -> Average {
  claim if @holder is :bowler { result == @regular.average }
  claim if @holder is :substitute(substitute) { result == substitute.average }
  claim if @holder is :absentee { result == max(@regular.average - 10, 0) }

  match @holder {
    :bowler => @regular.average
    :substitute(substitute) => substitute.average
    :absentee => absentee_score(@regular)
  }
}

pub fn Place.is_missing(self) -> Bool { @holder != :bowler and not @is_sitting_out }

pub fn Place.is_held_by(self, substitute: Substitute) -> Bool {
  @holder is :substitute(held) and held.is_same_person(substitute)
}

pub fn Place.after_late_arrival(self, frame: Frame) -> Place {
  if @holder == :absentee and frame <= last_catch_up_frame {
    Place { ..self, holder: :bowler }
  } else {
    Place { ..self, is_sitting_out: true }
  }
}

pub data Lineup { team: Text, places: [Place; team_size], has_forfeited: Bool = false }

pub fn Lineup.new(team: Team, missing: [Text]) -> Lineup {
  var places = [Place { regular: team.bowlers[0], holder: :absentee }; team_size]
  for position, regular in team.bowlers {
    places[position] = Place {
      regular,
      holder: if missing.has(regular.name) { :absentee } else { :bowler },
    }
  }

  Lineup { team: team.name, places }
}

pub fn Lineup.total(self) -> Int { @places.sum(place => Int(place.pins())) }

pub fn Lineup.regulars(self) -> Int { @places.count(place => place.holder is :bowler) }

pub fn Lineup.players(self) -> Int { @places.count(place => place.holder is not :absentee) }

pub fn Lineup.is_legal(self) -> Bool {
  spec absentees = @places.count(place => place.holder is :absentee)
  spec substitutes = @places.count(place => place.holder is :substitute(_))
  claim result == (absentees <= 1 and absentees + substitutes <= 2)

  @players() >= fewest_players and @regulars() >= fewest_regulars
}

pub fn Lineup.is_short(self) -> Bool { @players() < team_size or not @is_legal() }

// Whether the team still has to make a legal lineup, or else forfeit.
pub fn Lineup.is_unsettled(self) -> Bool { not @is_legal() and not @has_forfeited }

// The lineup for game two, when those who sat out have taken their places.
pub fn Lineup.for_next_game(self) -> Lineup {
  var places = @places
  for edit place in places {
    if place.is_sitting_out { place = Place { regular: place.regular, holder: :bowler } }
  }

  Lineup { team: @team, places }
}
