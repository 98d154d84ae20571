// Questions that the screens ask of an album's plan.
import ../../share/painting { Painting, Work }
import ../../share/placement { Standing, placements }
import ../../src/albums { Plan }
import ./language { local }

pub fn standing_of(plan: Plan, painting_id: Str) -> Standing? {
  plan.standings.first_where(standing => standing.placement.work.id == painting_id)
}

pub fn standings_by(plan: Plan, painter_id: Str) -> List<Standing> {
  plan.standings.filter(standing => standing.placement.work.painter_id == painter_id)
}

pub fn painter_of(plan: Plan, work: Work) -> Text {
  if plan.painters.get(work.painter_id) is some(name) { local(name) } else { "" }
}

// The works whose painters have answered, and would have to again if the album had these paintings.
pub fn answers_lost(plan: Plan, paintings: [Painting]) -> List<Work> {
  proposed = placements(paintings)
  lost = plan.standings.filter(it => it.is_answered() and not proposed.has(it.placement))
  lost.map(standing => standing.placement.work)
}

// The plan as it would be with these paintings.
pub fn preview(plan: Plan, paintings: [Painting]) -> Plan {
  standings = placements(paintings).map(placement => {
    saved = standing_of(plan, placement.work.id)
      else return Standing { placement, status: :waiting }
    is_lost = saved.is_answered() and saved.placement != placement
    Standing {
      placement,
      status: if is_lost { :asked_again(saved.placement.facing) } else { saved.status },
    }
  })

  Plan { ..plan, paintings, standings }
}
