// Small drawings of how a joke has fared.
import ../../share/laughter { Halves, Standing, tryouts_to_prove }
import ./figures { points }

pub table standing_name(standing: Standing) -> Str {
  :proven    => "Proven"
  :promising => "Promising"
  :unheard   => "Not heard yet"
  :weak      => "Weak so far"
}

pub view StandingBadge(standing: Standing) {
  <span
    class="badge"
    class.success={standing is :proven}
    class.warning={standing is :promising}
    class.danger={standing is :weak}
  >
    {standing_name(standing)}
  </span>
}

// A door for each of the three rooms, which lights up once the joke has been heard there.
pub view Rooms(hearings: Int) {
  live label: Text = "Heard at {hearings.with_noun("tryout", "tryouts")}"

  <span class="rooms" role="img" aria-label={@label} title={@label}>
    for room in 0..tryouts_to_prove { <i class.lit={room < hearings}></i> }
    if hearings > tryouts_to_prove { "+{hearings - tryouts_to_prove}" }
  </span>
}

pub view Meter(halves: Halves?) {
  <span class="meter">
    <span class="track"><i style.width="{(halves else 0) * 10}%"></i></span>
    <b>
      if halves is some(known) { {points(known)} } else { "–" }
    </b>
  </span>
}
