// Changes a rotation that breaks a rule, or the cuisine limit, while replacing few of its servings.
import ./mend_search { filled, search }
import ./openings
import ./season { Menu, Season }

// Returns the best menus that it finds, which may still break a rule. The season must have no
// obstacle. Each round tries `effort` moves for each place on an unannounced menu.
pub fn mend(season: Season, rotation: [Menu], effort: Size) -> List<Menu> {
  claim result.size == season.weeks.size

  start = filled(season, rotation)
  var best = search(season, start, start, effort)
  for opening in openings.candidates(season) {
    if best.rank.faults == 0 { break }
    attempt = openings.search_from(opening, season, start, effort)
    if attempt.rank < best.rank { best = attempt }
  }

  best.menus
}
