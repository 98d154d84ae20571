// What the master is told before a change to an album's paintings. The page works this out from the
// standings that it has, and `Album.replan` claims that it's what then happens.
import ./painting { Painting }
import ./placement { Standing, placements }

// The standings whose painters have answered, and would have to again if the album had these
// paintings.
pub fn answers_lost(standings: [Standing], paintings: [Painting]) -> List<Standing> {
  proposed = placements(paintings)
  standings.filter(it => it.is_answered() and not proposed.has(it.placement))
}

// Where each of these paintings would stand.
pub fn standings_with(standings: [Standing], paintings: [Painting]) -> List<Standing> {
  placements(paintings).map(placement => {
    saved = standings.first_where(it => it.placement.work.id == placement.work.id)
      else return Standing { placement, status: :waiting }
    is_lost = saved.is_answered() and saved.placement != placement
    Standing {
      ..saved,
      placement,
      status: if is_lost { :asked_again(saved.placement.facing) } else { saved.status },
    }
  })
}
