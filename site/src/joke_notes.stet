// What the speech screen says under a joke's title.
import ../../src/speeches { Note }
import ../../src/suggestion { Absence }

pub view JokeNote(title: Str, note: Note?) {
  shown = note else return

  <span class="badges">
    if shown.wishes.mark == :keep_in { <span class="badge success">"Kept in"</span> }
    if shown.wishes.mark == :leave_out { <span class="badge danger">"Left out"</span> }
    if shown.is_set_up { <span class="badge">"Set-up"</span> }
    if shown.set_up_title is some(set_up) { <span class="badge">"Callback to {set_up}"</span> }
  </span>
  if shown.absence is some(absence) { <small class="why">{explain(title, absence)}</small> }
}

fn explain(title: Str, absence: Absence) -> Text {
  match absence {
    :left_out => "{title} is left out."
    :unproven => "{title} isn't proven."
    :set_up_left_out => "{title}'s set-up is left out."
    :set_up_unproven => "{title}'s set-up isn't proven."
    :no_room => "{title} doesn't fit."
    :no_laughs => "{title} has a median of 0."
    :outdone => "Other jokes make better use of the time than {title}."
  }
}
