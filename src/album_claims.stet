// The terms that the claims about an album are stated in, and their lemmas. None of this is built.
part of album

// Whether the saved answers say what a screen is told. With one answer for each placement, that
// leaves no choice between approved, change requested and not answered.
pub spec fn Album.bears_out(self, standing: Standing) -> Bool {
  Standing { placement, status, .. } = standing
  match status {
    :approved => @answers.has(Answer { placement, verdict: :approved })
    :change_requested => any answer in @answers {
      answer.placement == placement and answer.verdict is :change_requested(_)
    }
    :waiting | :asked_again(_) => every answer in @answers { answer.placement != placement }
  }
}

// `State.invariants` keeps this true of every saved album.
pub spec fn Album.is_sound(self) -> Bool {
  have_distinct_ids(@paintings)
    and @answers.all_distinct(answer => answer.placement)
    and every answer in @answers { placements(@paintings).has(answer.placement) }
}

pub spec fn Album.is_all_approved(self) -> Bool {
  every placement in placements(@paintings) {
    @answers.has(Answer { placement, verdict: :approved })
  }
}

pub spec fn have_same_answers_apart_from(placement: Placement, was: Album, now: Album) -> Bool {
  every answer: Answer {
    if answer.placement != placement { now.answers.has(answer) == was.answers.has(answer) }
  }
}

// Whether a change to the paintings did just what the master's screen said that it would.
pub spec fn was_forecast(was: Album, now: Album) -> Bool {
  warned = answers_lost(was.standings(), now.paintings).map(it => it.placement.work)
  loses_only_warned = every answer in was.answers {
    now.answers.has(answer) != warned.has(answer.placement.work)
  }

  warns_only_of_answers = every work in warned {
    any answer in was.answers { answer.placement.work == work }
  }

  is_as_previewed = every standing in standings_with(was.standings(), now.paintings) {
    now.bears_out(standing)
  }

  loses_only_warned and warns_only_of_answers and is_as_previewed
}

// Whether every answer is still there, apart from those with these ids.
pub spec fn undoes_only(ids: [AnswerId], was: Album, now: Album) -> Bool {
  every answer in was.answers {
    painting_id = answer.placement.work.id
    now.answers.has(answer)
      or ids.has(AnswerId { painting_id, revision: was.revision_of(painting_id) })
  }
}

pub proof fn forecast_holds(was: Album, now: Album) {
  require every answer in now.answers {
    was.answers.has(answer)
      and (if was.is_sound() { placements(now.paintings).has(answer.placement) })
  }

  require every answer in was.answers {
    if placements(now.paintings).has(answer.placement) { now.answers.has(answer) }
  }

  claim if was.is_sound() { was_forecast(was, now) }

  if not was.is_sound() { return }
  each_painting_has_one_placement(was.paintings)
  standings = was.standings()
  prove every a in standings {
    every b in standings {
      if a.placement.work.id == b.placement.work.id { a.placement == b.placement }
    }
  }

  prove every answer in was.answers {
    any standing in standings {
      standing.placement == answer.placement and standing.is_answered()
    }
  }

  warned = answers_lost(standings, now.paintings).map(it => it.placement.work)
  prove every answer in was.answers {
    if not now.answers.has(answer) { warned.has(answer.placement.work) }
  }

  prove every answer in was.answers {
    if now.answers.has(answer) { not warned.has(answer.placement.work) }
  }

  prove every standing in standings_with(standings, now.paintings) { now.bears_out(standing) }
}
