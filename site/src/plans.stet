// Questions that the screens ask of an album's plan.
import ../../share/painting { Painting, Work }
import ../../share/placement { Standing, placements }
import ../../src/albums { Plan }
import ./language { local }

pub fn standing_of(plan: Plan, painting_id: Str) -> Standing? {
  plan.standings.first_where(standing => standing.placement.work.id == painting_id)
}

pub fn painter_of(plan: Plan, work: Work) -> Text {
  if plan.painters.get(work.painter_id) is some(name) { local(name) } else { "" }
}

pub fn is_answered(standing: Standing) -> Bool { standing.status is :approved }

// The works whose painters have answered, and would have to again if the album had these paintings.
pub fn answers_lost(plan: Plan, paintings: [Painting]) -> List<Work> {
  proposed = placements(paintings)
  lost = plan.standings.filter(it => is_answered(it) and not proposed.has(it.placement))
  lost.map(standing => standing.placement.work)
}

// The plan as it would be with these paintings.
pub fn preview(plan: Plan, paintings: [Painting]) -> Plan {
  standings = placements(paintings).map(placement => {
    saved = standing_of(plan, placement.work.id)
      else return Standing { placement, status: :waiting }
    is_lost = is_answered(saved) and saved.placement != placement
    Standing {
      placement,
      status: if is_lost { :asked_again(saved.placement.facing) } else { saved.status },
    }
  })

  Plan { ..plan, paintings, standings }
}
