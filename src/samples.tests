// A yard for each set of tracks in the game: the twelve, and then one of each fresh design.
import ./dealer { designs_in_grade }
import ./grades { Grade }
import ./levels { Level }

pub const track_count = levels.all.size + Grade.all.size * designs_in_grade

pub fn with_tracks(at: Size) -> Level {
  if at < levels.all.size { return levels.all[at] }
  fresh = Grade.all.flat_map(grade => copy grade.yards()[..designs_in_grade])
  dealer.deal(fresh[at - levels.all.size])
}
