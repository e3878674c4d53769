// What the speech screen says under a joke's title.
import ../../src/speeches { Note }
import ../../src/suggestion { Absence }

pub view JokeNote(title: Str, note: Note?, is_closer: Bool) {
  if note is none and not is_closer { return }
  <span class="badges">
    if is_closer { <span class="badge primary">"Closer"</span> }
    if note?.wishes.mark == :keep_in { <span class="badge success">"Kept in"</span> }
    if note?.wishes.mark == :leave_out { <span class="badge danger">"Left out"</span> }
    if note?.is_set_up == true { <span class="badge">"Set-up"</span> }
    if note?.set_up_title is some(set_up) { <span class="badge">"Callback to {set_up}"</span> }
  </span>
  if note?.absence is some(absence) { <small class="why">{explain(title, absence)}</small> }
}

fn explain(title: Str, absence: Absence) -> Text {
  match absence {
    :left_out => "{title} is left out."
    :unproven => "{title} isn't proven."
    :set_up_left_out => "{title}'s set-up is left out."
    :set_up_unproven => "{title}'s set-up isn't proven."
    :no_room => "{title} doesn't fit."
    :no_laughs => "{title} has a median of 0."
    :outdone => "Other jokes make better use of the time than {title}."
  }
}
