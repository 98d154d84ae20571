// How a painting's status is shown. Each has an icon and words as well as a color.
import icons { Icon }
import locale
import messages
import ../../share/placement { Status }

pub view StatusBadge(status: Status) {
  <span class="badge {tone(status)}"><StatusIcon status={status}/>{status_name(status)}</span>
}

// The round mark in the corner of a painting.
pub view Seal(status: Status) {
  <span class="seal seal-{tone(status)}" role="img" aria-label={status_name(status)}>
    <StatusIcon status={status}/>
  </span>
}

pub view Progress(approved: Int, total: Int) {
  <label class="progress">
    {say(:progress(approved, total))}
    <progress value={approved} max={total}></progress>
  </label>
}

pub view ReleasedBadge(at: Moment) {
  <span class="badge success">
    <Icon name={icons.stamp}/>{say(:released(locale.moment_date(at, :long)))}
  </span>
}

// Says what each seal means.
pub view Legend() {
  live statuses: List<Status> = [:approved, :waiting, :asked_again(:blank), :change_requested]

  <div class="row legend">
    for i, status in @statuses key i { <StatusBadge status={status}/> }
  </div>
}

view StatusIcon(status: Status) {
  match status {
    :waiting => <Icon name={icons.hourglass}/>
    :asked_again(_) => <Icon name={icons.rotate_ccw}/>
    :approved => <Icon name={icons.check}/>
    :change_requested => <Icon name={icons.message_square}/>
  }
}

table tone(status: Status) -> Literal {
  :waiting          => "neutral"
  :asked_again(_)   => "warning"
  :approved         => "success"
  :change_requested => "danger"
}

pub fn status_name(status: Status) -> Text {
  match status {
    :waiting => say(:waiting)
    :asked_again(_) => say(:asked_again)
    :approved => say(:approved)
    :change_requested => say(:change_requested)
  }
}

table Say                             | text: Literal? {
  waiting                             | `Waiting`
  asked_again                         | `Asked again`
  approved                            | `Approved`
  progress(approved: Int, total: Int) | `{approved, number} of {total, number} approved`
  change_requested                    | `Change requested`
  released(date: Text)                | `Released on {date}`
}

Say is translated
