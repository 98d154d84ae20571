// What goes around each of an album's screens: its title, its size, and links to the others.
import messages
import router
import uploads
import ../../share/extent { extent_of }
import ../../share/placement { count_approved }
import ../../src/albums { Plan }
import ./album_actions { AlbumActions }
import ./bindings { binding_name }
import ./language { OtherLanguage, drawable }
import ./status { Progress, ReleasedBadge }

// `has_draft` says that the screen is showing an order that isn't saved.
pub view AlbumFrame(plan: Plan, has_draft: Bool = false, children: view()) {
  <title>{drawable(plan.title)}</title>
  <main class="flow">
    <header>
      <hgroup>
        <h1>
          {drawable(plan.title)} <span class="other"><OtherLanguage words={plan.title}/></span>
        </h1>
        <Extent plan={plan}/>
      </hgroup>
      <div class="row state">
        if plan.released_at is some(at) {
          <ReleasedBadge at={at}/>
        } else if not plan.paintings.is_empty() {
          <Progress approved={count_approved(plan.standings)} total={plan.paintings.size}/>
        }
        if plan.may_plan { <AlbumActions plan={plan} has_draft={has_draft}/> }
      </div>
    </header>
    <nav class="screens" aria-label={say(:screens)}>
      <ScreenLink to="/albums/{plan.id}" screen="">{say(:editions)}</ScreenLink>
      if plan.may_plan {
        <ScreenLink to="/albums/{plan.id}/paintings" screen="paintings">
          {say(:paintings)}
        </ScreenLink>
      }
      <ScreenLink to="/albums/{plan.id}/approvals" screen="approvals">{say(:approvals)}</ScreenLink>
      <ScreenLink to="/albums/{plan.id}/pages" screen="pages">{say(:pages)}</ScreenLink>
      <ScreenLink to="/albums/{plan.id}/sheets" screen="sheets">{say(:sheets)}</ScreenLink>
      <ScreenLink to="/albums/{plan.id}/history" screen="history">{say(:history)}</ScreenLink>
    </nav>
    if not uploads.queue.is_empty() { <uploads.UploadList/> }
    children()
  </main>
}

// `screen` is the part of the address that follows the album's id.
view ScreenLink(to: Href, screen: Str, children: view()) {
  <a href={to} aria-current={if (router.segments().get(2) else "") == screen { "page" }}>
    children()
  </a>
}

view Extent(plan: Plan) {
  live extent = extent_of(plan.paintings, plan.binding)
  live binding = binding_name(plan.binding)

  <p class="extent">{say(:extent(plan.paintings.size, @extent.pages, @extent.blanks))}</p>
  <p class="binding">
    if plan.binding is :loose { {@binding} } else { {say(:sewn(@binding, @extent.gatherings))} }
  </p>
}

table Say                              | text: Literal? {
  extent(paintings: Int, pages: Int, blanks: Int) | `{paintings, plural, =0 {No paintings} one {# painting} other {# paintings}} · {pages, plural, other {# pages}} · {blanks, plural, =0 {no blanks} one {# blank} other {# blanks}}`
  sewn(binding: Text, gatherings: Int) | `{binding} · {gatherings, plural, one {# gathering} other {# gatherings}}`
  screens                              | `This album`
  editions                             | `Both editions`
  paintings                            | `Paintings`
  approvals                            | `Approvals`
  history                              | `History`
  pages                                | `Page list`
  sheets                               | `Sheets`
}

Say is translated
