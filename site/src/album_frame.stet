// What goes around each of an album's screens: its title, its size, and links to the others.
import messages
import ../../share/editions { Face, book }
import ../../src/albums { Plan }
import ./language { OtherLanguage, local }

pub view AlbumFrame(plan: Plan, children: view()) {
  <title>{local(plan.title)}</title>
  <main class="flow">
    <header>
      <hgroup>
        <h1>
          {local(plan.title)} " " <span class="other"><OtherLanguage words={plan.title}/></span>
        </h1>
        <Extent plan={plan}/>
      </hgroup>
    </header>
    children()
  </main>
}

view Extent(plan: Plan) {
  live spreads = book(plan.paintings, :english)
  live blanks = @spreads.count(spread => spread.right.face is :blank)

  // The insides of the two covers aren't pages.
  <p class="extent">{say(:extent(plan.paintings.size, 2 * @spreads.size - 2, @blanks))}</p>
}

table Say                                         | text: Literal? {
  extent(paintings: Int, pages: Int, blanks: Int) | `{paintings, plural, =0 {No paintings} one {# painting} other {# paintings}} · {pages, plural, other {# pages}} · {blanks, plural, =0 {no blanks} one {# blank} other {# blanks}}`
}

Say is translated
