// The diagram of two facing pages, or of one side of a sheet that's lying unfolded.
import messages
import ../../share/bilingual { Bilingual }
import ../../share/editions { Edition, Page, Spread }
import ../../share/painting { Painting }
import ../../share/sewing { Mark }
import ../../src/albums { Plan }
import ./language { Drawable, printed_number }
import ./ornaments { Rosette, Sketch }
import ./plans { standing_of }
import ./status { Seal }

pub view SpreadDiagram(
  plan: Plan,
  spread: Spread,
  edition: Edition,
  mark: Mark? = none,
  is_unfolded: Bool = false,
) {
  // Left has to mean left here, even when the app itself is read from right to left.
  <div class="spread" class.unfolded={is_unfolded} dir="ltr">
    <PageDiagram plan={plan} page={spread.left} edition={edition} class="left"/>
    <PageDiagram plan={plan} page={spread.right} edition={edition} class="right"/>
    if mark is some(:middle(_)) { <span class="thread"></span> }
  </div>
  match mark {
    // A gathering's first page is the later of the two.
    some(:begins(gathering)) => <p
      class="mark begins"
      class.on-left={edition is :persian}
      dir="auto"
    >
      {say(:begins(gathering, max(spread.left.number, spread.right.number)))}
    </p>
    some(:middle(gathering)) => <p class="mark middle" dir="auto">{say(:middle(gathering))}</p>
    none => {}
  }
}

view PageDiagram(plan: Plan, page: Page, edition: Edition, ...div) {
  <div class.page={true} class.cover={page.face is :inside_cover} ...>
    match page.face {
      :inside_cover => <span class="note">{say(:inside_cover)}</span>
      :blank => <span class="note blank">{say(:blank)}</span>
      :sewing_blank => <span class="note blank for-sewing">{say(:sewing_blank)}</span>
      :title_page => <Frontispiece words={plan.title} edition={edition}/>
      :colophon => <Frontispiece words={colophon} edition={edition} is_small={true}/>
      :whole(painting) => <Plate plan={plan} painting={painting} part={:whole} edition={edition}/>
      :left_half(painting) => <Plate
        plan={plan}
        painting={painting}
        part={:left}
        edition={edition}
      />
      :right_half(painting) => <Plate
        plan={plan}
        painting={painting}
        part={:right}
        edition={edition}
      />
    }
    if page.face is not :inside_cover {
      <span class="folio">{printed_number(page.number, edition)}</span>
    }
  </div>
}

const colophon = Bilingual { english: "Colophon", persian: "انجامه" }

view Frontispiece(words: Bilingual, edition: Edition, is_small: Bool = false) {
  <div class="frontispiece" class.small-rosette={is_small}>
    <Rosette/>
    <Drawable class="title" words={words} edition={edition}/>
  </div>
}

type Part = whole | left | right

view Plate(plan: Plan, painting: Painting, part: Part, edition: Edition) {
  live work = painting.work

  <a class="plate part-{part.name}" href="/albums/{plan.id}/openings/{@work.id}">
    <div class="frame">
      // Each half holds the whole picture, and the frame shows only its own side of it.
      <div class="art">
        if @work.picture_id is some(id) {
          <img src="/pictures/{plan.id}/{id}" alt="" loading="lazy"/>
        } else {
          <Sketch id={@work.id} is_wide={part is not :whole}/>
        }
      </div>
      if part is not :left
          and plan.released_at is none
          and standing_of(plan, @work.id) is some(standing) {
        <Seal status={standing.status}/>
      }
      match part {
        :whole => {}
        :left => <span class="half">{say(:left_half)}</span>
        :right => <span class="half">{say(:right_half)}</span>
      }
    </div>
    <Drawable class="title" words={@work.title} edition={edition}/>
    if plan.painters.get(@work.painter_id) is some(name) {
      <Drawable class="credit" words={name} edition={edition}/>
    }
  </a>
}

table Say                           | text: Literal? {
  inside_cover                      | `Inside cover`
  blank                             | `Blank`
  sewing_blank                      | `Blank, added for sewing`
  begins(gathering: Int, page: Int) | `Gathering {gathering, number} begins on page {page, number}`
  middle(gathering: Int)            | `Middle of gathering {gathering, number}`
  left_half                         | `Left half`
  right_half                        | `Right half`
}

Say is translated
