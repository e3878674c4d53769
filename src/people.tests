import test_tabs { css }
import server/scenarios { anonymous, checkpoint }
import ./class { Class }
import ./helpers { head_coach, id_of, invited, mailed_code, signed_in }
import ./main { play }
import ./people
import ./reset

test "a head coach invites someone as a coach, demotes them, and disables them"
    with scenarios, test_tabs {
  play(() => {
    (tab, since) = (head_coach().open_tab("/account"), checkpoint())
    tab.click("People")
    tab.type("Their name", "ann")
    tab.type("Their email", "ann@example.com")
    tab.type("Their role", "coach")
    tab.click("Invite")
    anonymous().send(Server.reset.set_password(mailed_code("ann", since), "a-password"))

    ann = signed_in("ann")
    expect ann.send(Server.people.list()).size == 2
    tab.click("Make ann@example.com speaker")
    expect ann.send(Server.people.list()) fails e and e.kind is :forbidden
    tab.click("Disable ann@example.com")
    expect ann.send(Server.people.list()) fails e and e.kind is :signed_out
  })
}

test "the head coach invites a speaker, and deletes the invitation" with scenarios, test_tabs {
  play(() => {
    tab = Class().coach.open_tab("/people")
    tab.type("Their name", "Cy")
    tab.type("Their email", "cy@example.com")
    tab.type("Their role", "speaker")
    tab.click("Invite")
    others: List<Text> = [
      "Head coach (head@example.com) head coach",
      "ann (ann@example.com) speaker",
    ]
    expect tab.texts(css("main li > div")) == others + ["Cy (cy@example.com) speaker, invited"]
    tab.click("Delete cy@example.com")
    expect tab.texts(css("main li > div")) == others
  })
}

test "a coach can't give a role, or change another coach or a head coach" with scenarios {
  play(() => {
    (ann, _) = (invited("ann", :coach), invited("bo", :coach))
    inviting = Server.people.invite("cy", "cy@example.com", :coach)
    expect ann.send(inviting) fails e and e.kind is :forbidden
    for person in ann.send(Server.people.list()) {
      expect ann.send(Server.people.set_disabled(person.id, true)) fails e and e.kind is :forbidden
    }
  })
}

test "a head coach can disable another, even the first, but not themselves" with scenarios {
  play(() => {
    (ann, first) = (invited("ann", :head_coach), head_coach())
    ann.send(Server.people.set_disabled(id_of(first), true))
    expect first.send(Server.people.list()) fails e and e.kind is :signed_out
    expect ann.send(Server.people.set_disabled(id_of(ann), true)) fails e and e.kind is :forbidden
  })
}
