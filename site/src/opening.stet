// One opening, as each edition has it.
import ../../share/editions { Edition, spread_of }
import ../../share/openings { Opening }
import ../../share/sewing { Layout }
import ../../src/albums { Plan }
import ./books { edition_name }
import ./spread { SpreadDiagram }

// The opening that has this painting, and how many openings come before it, blank ones included.
pub fn find_opening(layout: Layout, painting_id: Str) -> (Opening, Size)? {
  index = try layout.openings.find_where(it => {
    it is some(opening) and opening.paintings().any(painting => painting.work.id == painting_id)
  })

  (try layout.openings[index], index)
}

// This is given the plan's layout, since one screen may draw hundreds of these.
pub view BothEditions(plan: Plan, layout: Layout, painting_id: Str) {
  live found = find_opening(layout, painting_id)

  (opening, index) = @found else return

  <div class="both" dir="ltr">
    for edition in Edition.all key edition {
      <figure class={edition.name}>
        <SpreadDiagram
          plan={plan}
          spread={spread_of(opening, plan.lone_page, edition, index + 1)}
          edition={edition}
          mark={layout.mark_at(index + 1)}
        />
        <figcaption class="muted">{edition_name(edition)}</figcaption>
      </figure>
    }
  </div>
}
