// Both editions side by side, each running in the direction that it's read in.
import icons { Icon }
import messages
import ../../share/editions { Edition, Spread, book }
import ../../share/sewing { Layout, bind }
import ../../src/albums { Plan }
import ./spread { SpreadDiagram }

pub view Books(plan: Plan) {
  live layout = bind(plan.paintings, plan.binding)

  <SideBySide>
    view contents(edition) { <Book plan={plan} layout={@layout} edition={edition}/> }
  </SideBySide>
}

view Book(plan: Plan, layout: Layout, edition: Edition) {
  live spreads = with_keys(
    book(plan.paintings, plan.binding, plan.lone_page, edition),
    plan.binding is not :loose,
  )

  <ol aria-label={edition_name(edition)}>
    for i, (place, spread) in @spreads key place {
      <li>
        <SpreadDiagram plan={plan} spread={spread} edition={edition} mark={layout.mark_at(i)}/>
      </li>
    }
  </ol>
}

// In a sewn album, one move can shift the rest of the book. So a spread's key is the last two-page
// painting up to it, and how far past that it is, and those diagrams are only renumbered. Loose
// leaves are quicker to draw again where they are.
fn with_keys(spreads: [Spread], is_sewn: Bool) -> List<((Text, Int), Spread)> {
  var keyed = List<((Text, Int), Spread)>(), landmark_id = "", landmark_at = 0
  for at, spread in spreads {
    if is_sewn and spread.left.face is :left_half(painting) {
      landmark_id = painting.work.id
      landmark_at = at
    }

    keyed.push(((landmark_id, at - landmark_at), spread))
  }

  keyed
}

pub view SideBySide(contents: view(Edition)) {
  <div class="books" dir="ltr">
    for edition in Edition.all key edition {
      <Panel edition={edition}>contents(edition)</Panel>
    }
  </div>
}

view Panel(edition: Edition, children: view()) {
  live is_persian = edition is :persian

  <div class="book {edition.name}" dir={if @is_persian { "rtl" } else { "ltr" }}>
    <div class="heading">
      <h2>{edition_name(edition)}</h2>
      <p class="muted">
        <bdi>
          if @is_persian { {say(:from_the_right)} } else { {say(:from_the_left)} }
        </bdi>
        <Icon name={if @is_persian { icons.move_left } else { icons.move_right }}/>
      </p>
    </div>
    children()
  </div>
}

pub fn edition_name(edition: Edition) -> Text {
  match edition {
    :english => say(:english_edition)
    :persian => say(:persian_edition)
  }
}

table Say         | text: Literal? {
  english_edition | `English edition`
  persian_edition | `Persian edition`
  from_the_left   | `Read from the left`
  from_the_right  | `Read from the right`
}

Say is translated
