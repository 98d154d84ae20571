// What the master can do to a whole album: release it, bind it, rename it or delete it.
import calls
import editing { Draft }
import icons { Icon }
import messages
import router
import widgets/dialog
import widgets/dialog { Dialog }
import widgets/menus { Menu, MenuItem }
import widgets/toasts
import ../../share/placement { count_approved }
import ../../src/albums { Contents, Plan }
import ./binding_dialog { BindingDialog }
import ./fields { TitleFields }
import ./language { drawable }

pub view AlbumActions(plan: Plan, has_draft: Bool) {
  live title = drawable(plan.title)
  live decision = calls.deciding_on(Contents {
    id: plan.id,
    title: plan.title,
    paintings: plan.paintings,
    painters: plan.painters,
    binding: plan.binding,
    lone_page: plan.lone_page,
  })

  live is_agreed = 0 < count_approved(plan.standings) == plan.paintings.size
  live obstacle: Text? = if has_draft {
    say(:has_draft)
  } else if not @is_agreed {
    say(:not_agreed)
  } else {
    none
  }

  var is_renaming = false
  var is_binding = false

  fn release() {
    if await dialog.confirm(
      say(:really_release(@title)),
      say(:release_is_final),
      say(:release_it),
    ) {
      await Server.albums.release(@decision.seen)
      toasts.show(say(:released), kind: :success)
    }
  }

  fn delete() {
    if await dialog.confirm(
      say(:really_delete(@title)),
      say(:delete_is_final),
      say(:delete_it),
      is_destructive: true,
    ) {
      await Server.albums.delete(@decision.seen)
      router.replace("/")
    }
  }

  <button on.click={@is_binding = true}><Icon name={icons.layers}/>{say(:binding)}</button>
  <button
    class.primary={@obstacle is none}
    disabled={@obstacle is not none}
    on.click={await release()}
  >
    <Icon name={icons.stamp}/>{say(:release)}
  </button>
  <Menu class="ghost icon" aria-label={say(:more)}>
    view label() { <Icon name={icons.ellipsis}/> }
    <MenuItem on.click={@is_renaming = true}>{say(:rename)}</MenuItem>
    <MenuItem on.click={await delete()}>{say(:delete)}</MenuItem>
  </Menu>
  if @obstacle is some(reason) { <small class="muted">{reason}</small> }
  if @is_renaming {
    <RenameDialog plan={plan} on.close={@is_renaming = false}/>
  }
  if @is_binding {
    <BindingDialog plan={plan} has_draft={has_draft} on.close={@is_binding = false}/>
  }
}

view RenameDialog(plan: Plan, on.close) {
  var draft = Draft.of(plan.title)

  <Dialog aria-label={say(:rename)} on.close={on.close()}>
    <form
      edits={edit @draft}
      key={plan.id}
      on.submit={
        await Server.albums.rename(plan.id, form)
        await on.close()
      }
    >
      <h2>{say(:rename)}</h2>
      <TitleFields title={edit @draft}/>
      <footer>
        <button type="button" on.click={on.close()}>{say(:cancel)}</button>
        <button class="primary">{say(:save)}</button>
      </footer>
    </form>
  </Dialog>
}

table Say                     | text: Literal? {
  binding                     | `Binding…`
  release                     | `Release`
  not_agreed                  | `Every painting has to be approved first.`
  really_release(title: Text) | `Release “{title}”?`
  release_is_final            | `Both editions will be fixed as they are now. This can't be undone.`
  release_it                  | `Release both editions`
  released                    | `The album has been released.`
  more                        | `More for this album`
  rename                      | `Rename the album`
  delete                      | `Delete the album`
  really_delete(title: Text)  | `Delete “{title}”?`
  delete_is_final             | `Its paintings, approvals and history will go with it. This can't be undone.`
  delete_it                   | `Delete`
  cancel                      | `Cancel`
  save                        | `Save`
  has_draft                   | `Save or discard the new order first.`
}

Say is translated
