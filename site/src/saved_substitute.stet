// A substitute as it's saved. Earlier versions had a word for each of the invented league's four.
// Those words are still read, but everyone is now written as `other`.
import json { Json }
import ./invented
import ./league { Bowler, Substitute }

pub type SavedSubstitute = marv | priya | gus | june | other(Bowler)
pub SavedSubstitute is Json

pub fn SavedSubstitute.substitute(self) -> Substitute {
  match self {
    :marv => invented.marv
    :priya => invented.priya
    :gus => invented.gus
    :june => invented.june
    :other(bowler) => Substitute.from(bowler)
  }
}

pub proof fn a_substitute_reads_back(substitute: Substitute) {
  claim Substitute.from_stand_in(substitute.stand_in()) == substitute
}
