// Tells the master which answers a change would undo, before it's made.
import messages
import widgets/dialog
import ../../share/forecast { answers_lost }
import ../../share/painting { Painting }
import ../../share/placement { AnswerId, Standing, answer_ids }
import ../../src/albums { Plan }
import ./language { quoted_list }

// This only asks if the album's having these paintings would undo an answer. It returns the ids of
// the answers that it warned of, which the server needs, or none if the master declined.
pub fn warn_of_losses(plan: Plan, paintings: [Painting]) -> List<AnswerId>? {
  lost = answers_lost(plan.standings, paintings)
  is_accepted = lost.is_empty()
    or await dialog.confirm(say(:ask_again), detail: describe_losses(lost), accept: say(:go_ahead))
  if is_accepted { answer_ids(lost) } else { none }
}

pub fn describe_losses(lost: [Standing]) -> Text {
  if lost.is_empty() { return say(:nothing_lost) }
  say(:losses(lost.size, quoted_list(lost.map(it => it.placement.work.title))))
}

table Say                          | text: Literal? {
  ask_again                        | `Ask the painters again?`
  go_ahead                         | `Go ahead`
  nothing_lost                     | `No painter will have to answer again.`
  losses(count: Int, titles: Text) | `{count, plural, one {# painting} other {# paintings}} will have to be approved again: {titles}.`
}

Say is translated
