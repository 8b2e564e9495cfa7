// The notices about what a change or a load did to the term, and how long each shows.
import widgets/toasts
import ../rules/clinic { CaseId, Clinic, SupervisorId }
import ../rules/takeover { Takeover }
import ../rules/term { Choice }
import ./wording {
  ended_choices_text, handed_over_text, refused_teams_text, reopened_text, stale_run_text,
  staying_text,
}

const time_to_read = 10s

// A toast that has no duration stays.
const until_dismissed = 0s

pub fn warn_of_stale_run() { toasts.show(stale_run_text, kind: :warning) }

pub fn warn_of_ended_choices(clinic: Clinic, ended: [Choice], duration: Duration = time_to_read) {
  if ended.is_empty() { return }
  toasts.show(ended_choices_text(clinic, ended), kind: :warning, duration: duration)
}

pub fn warn_of_reopened(clinic: Clinic, opened: [CaseId]) {
  if opened.is_empty() { return }
  toasts.show(reopened_text(clinic, opened), kind: :warning, duration: time_to_read)
}

// Follows the loading of a term. These stay, since she did nothing to make her expect them.
pub fn warn_of_refused(clinic: Clinic, ended: [Choice], opened: [CaseId]) {
  warn_of_ended_choices(clinic, ended, duration: until_dismissed)
  if opened.is_empty() { return }
  toasts.show(refused_teams_text(clinic, opened), kind: :warning, duration: until_dismissed)
}

pub fn tell_of_takeover(clinic: Clinic, from: SupervisorId, to: SupervisorId, offer: Takeover) {
  staying = staying_text(clinic, from, to, offer)
  if not staying.is_empty() { toasts.show(staying, kind: :warning, duration: time_to_read) }
  toasts.show(handed_over_text(clinic, to, offer.taken), kind: :success, duration: time_to_read)
}
