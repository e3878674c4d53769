// A speaker marks a joke "Keep in" or "Leave out".
import test_tabs { css }
import server/scenarios
import ./class { Class }
import ./helpers {
  change_slot, choose_mark, figures_on, hear, id_of, order_on, plan_tryout, reword, speech_of,
  type_slot, write_joke,
}
import ./main { play }
import ./wishes { Marking }

with scenarios

test "kept jokes are taken in the order of their marks, and saving one again doesn't move it" {
  play(() => {
    class = Class()
    change_slot(class.ann, 120)
    for title in ["Dom", "Tram", "Dom"] { class.mark(title, :keep_in) }
    expect class.told() == ["Dom"]
    for mark in [Marking.leave_out, Marking.keep_in] { class.mark("Dom", mark) }
    expect class.told() == ["Kamelle", "Tram"]
  })
}

test "a mark isn't rewording, rewording keeps it, and it goes with its joke" {
  play(() => {
    class = Class()
    class.mark("Zoch", :keep_in)
    expect class.told() == ["Kamelle", "Zoch", "Dom", "Tram"]
    reword(class.ann, class.ids["Zoch"], "It's long.")
    expect class.wishes("Zoch").mark == :keep_in and not class.told().has("Zoch")
    class.delete("Zoch")
    expect speech_of(class.ann).notes.is_empty()
  })
}

test "a speaker leaves out her best joke and keeps in a flop, and then thinks again"
    with test_tabs {
  play(() => {
    tab = Class().ann.open_tab("/")
    choose_mark(tab, "Tram", "Leave out")
    choose_mark(tab, "Zoch", "Keep in")
    expect order_on(tab) == ["Dom", "Zoch", "Rhine", "Kamelle"]
    expect figures_on(tab) == ["5:00", "4:20", "0:40", "11.5"]
    expect tab.texts(css("#reserves :is(a, .badge)")) == ["Tram", "Left out"]
    expect tab.texts(css("#order li:nth-child(2) .badge")) == ["Kept in"]
    for title in ["Tram", "Zoch"] { choose_mark(tab, title, "No mark") }
    expect order_on(tab) == ["Kamelle", "Rhine", "Dom", "Tram"] and tab.count(css(".badge")) == 0
  })
}

test "the screen says why a kept joke is missing, and its mark stays" with test_tabs {
  play(() => {
    tab = Class().ann.open_tab("/")
    for title in ["Nubbel", "Dom", "Tram", "Rhine"] { choose_mark(tab, title, "Keep in") }
    type_slot(tab, "3", "20")
    expect order_on(tab) == ["Dom", "Rhine", "Kamelle"]
    expect figures_on(tab) == ["3:20", "3:20", "0:00", "11.5"]
    expect tab.texts(css(".why")) == ["Nubbel isn't proven.", "Tram doesn't fit."]
    type_slot(tab, "5", "0")
    expect order_on(tab) == ["Kamelle", "Rhine", "Dom", "Tram"]
    expect tab.count(css(".badge", text: "Kept in")) == 4
    expect tab.texts(css(".why")) == ["Nubbel isn't proven."]
  })
}

test "weak and promising jokes can be marked too, and stay on their lists" with test_tabs {
  play(() => {
    Class { ann, coach, .. } = Class()
    garten = plan_tryout(coach, "Garten", -3)
    hear(coach, garten, write_joke(ann, "Alt"), 1)
    hear(coach, garten, write_joke(ann, "Köbes"), 4)
    tab = ann.open_tab("/")
    choose_mark(tab, "Alt", "Keep in")
    choose_mark(tab, "Köbes", "Leave out")
    for screen in [tab, coach.open_tab("/speakers/{id_of(ann)}")] {
      expect screen.texts(css("#weak :is(a, .badge, .why)"))
        == ["Alt", "Kept in", "Alt isn't proven."]
      expect screen.texts(css("#promising :is(a, .badge, .why)")) == ["Köbes", "Left out"]
    }
  })
}
