// Questions that the screens ask of an album's plan.
import ../../share/forecast { standings_with }
import ../../share/painting { Painting, Work }
import ../../share/placement { Standing }
import ../../src/albums { Plan }
import ./language { drawable }

pub fn standing_of(plan: Plan, painting_id: Str) -> Standing? {
  plan.standings.first_where(standing => standing.placement.work.id == painting_id)
}

pub fn standings_by(plan: Plan, painter_id: Str) -> List<Standing> {
  plan.standings.filter(standing => standing.placement.work.painter_id == painter_id)
}

pub fn painter_of(plan: Plan, work: Work) -> Text {
  if plan.painters.get(work.painter_id) is some(name) { drawable(name) } else { "" }
}

// The plan as it would be with these paintings.
pub fn preview(plan: Plan, paintings: [Painting]) -> Plan {
  Plan { ..plan, paintings, standings: standings_with(plan.standings, paintings) }
}
