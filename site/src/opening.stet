// One opening, as each edition has it.
import ../../share/editions { Edition, spread_of }
import ../../share/openings { Opening, lay_out }
import ../../src/albums { Plan }
import ./books { edition_name }
import ./spread { SpreadDiagram }

// The opening that has this painting, and how many openings come before it.
pub fn find_opening(plan: Plan, painting_id: Str) -> (Opening, Size)? {
  openings = lay_out(plan.paintings)
  index =
    try openings.find_where(it => it.paintings().any(painting => painting.work.id == painting_id))
  (openings[index], index)
}

pub view BothEditions(plan: Plan, painting_id: Str) {
  live found = find_opening(plan, painting_id)

  (opening, index) = @found else return

  <div class="both" dir="ltr">
    for edition in Edition.all key edition {
      <figure class={edition.name}>
        <SpreadDiagram
          plan={plan}
          spread={spread_of(opening, edition, index + 1)}
          edition={edition}
        />
        <figcaption class="muted">{edition_name(edition)}</figcaption>
      </figure>
    }
  </div>
}
