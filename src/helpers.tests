// The helpers that several files of scenes share. One that a single file needs stays in that file.
//
// `Server.FILE.NAME(…)` makes the call that the page would. A client's `send` sends it and returns
// the result, or fails as it would on the page. `post_call` returns the whole reply.
import calls { Edit, Seen }
import test_tabs { BrowserTab, css }
import time
import server/scenarios {
  Checkpoint, Reply, TestClient, anonymous, as_user, becomes_true, checkpoint, last_as_reply, wait,
}
import ../share/joining { anyone_may_join }
import ../share/laughter { Laughter, SecondsPerPoint }
import ../share/slot { Length, Slot }
import ./account
import ./history
import ./jokes { Details, ListedJoke }
import ./lineups
import ./people
import ./reset
import ./roles { Role }
import ./scores { ScoreCard }
import ./speeches { End, Speech }
import ./state { Bookend, Room, RunningTime, Title, UserName, Words }
import ./tryouts { Evening }
import ./wishes { Wishes }

// ## People

pub fn joined(name: UserName) -> TestClient {
  if not anyone_may_join { return invited(name) }
  since = checkpoint()
  _ = post_join(name, none)
  as_user(name).with_login(post_join(name, mailed_code(name, since)))
}

pub fn post_join(name: UserName, code: Text?) -> Reply {
  anonymous().post_call(Server.account.join(name, "{name}@example.com", "a-password", code))
}

// `mailbox` is the part of their address before the @, if that isn't their name.
pub fn invited(name: UserName, role: Role = :speaker, mailbox: Str? = none) -> TestClient {
  (address, coach, since) = (mailbox else name, head_coach(), checkpoint())
  coach.send(Server.people.invite(name, "{address}@example.com", role))
  anonymous().send(Server.reset.set_password(mailed_code(address, since), "a-password"))
  signed_in(address)
}

// Returns the code in the newest mail to them, which starts with that or with a link that ends in
// it.
pub fn mailed_code(name: Str, since: Checkpoint) -> Text {
  to_them: Text = "MAIL {name.lower_ascii()}@example.com"
  expect becomes_true(20s, () => not since.outgoing_calls(to_them).is_empty())
  line = copy last_as_reply(since.outgoing_calls(to_them)).body.lines()[0]
  Text(line.cut('#').1 else line)
}

pub fn signed_in(name: Str) -> TestClient {
  signing_in = Server.account.sign_in("{name}@example.com", "a-password")
  as_user(name).with_login(anonymous().post_call(signing_in))
}

// The one that the settings in `play` add.
pub fn head_coach() -> TestClient { signed_in("head") }

pub fn id_of(person: TestClient) -> Text { person.send(Server.account.me()).id }

pub fn join_by_form(tab: BrowserTab, name: UserName) {
  if not anyone_may_join {
    _ = invited(name)
    return sign_in_by_form(tab, name, "a-password")
  }

  tab.click("Create an account")
  tab.type("Email", "{name}@example.com")
  tab.type("Name", name)
  tab.type("Password", "a-password")
  since = checkpoint()
  tab.click("Join")
  tab.type("Code", mailed_code(name, since))
  tab.click("Join")
}

pub fn sign_in_by_form(tab: BrowserTab, name: Str, password: Str) {
  tab.type("Email", "{name}@example.com")
  tab.type("Password", password)
  tab.click("Sign in")
}

// ## Jokes

pub fn write_joke(speaker: TestClient, title: Title, seconds: RunningTime = 30) -> Text {
  speaker.send(Server.jokes.add(Details { title, words: "The one about {title}.", seconds }))
}

pub fn write_words(speaker: TestClient, title: Title, words: Words) -> Text {
  speaker.send(Server.jokes.add(Details { title, words, seconds: 30 }))
}

pub fn own_jokes(speaker: TestClient) -> List<ListedJoke> {
  speaker.send(Server.jokes.notebook(id_of(speaker))).jokes
}

pub fn details_of(person: TestClient, id: Str) -> Details {
  person.send(Server.history.of_joke(id)).details
}

pub fn reword(speaker: TestClient, id: Str, words: Words) {
  saved = details_of(speaker, id)
  _ = speaker.send(Server.jokes.change(id, Edit.of(saved, Details { ..saved, words })))
}

pub fn delete_joke(speaker: TestClient, id: Str) {
  speaker.send(Server.jokes.delete(id, Seen.of(details_of(speaker, id))))
}

pub fn type_joke(tab: BrowserTab, title: Str, words: Str, seconds: Str) {
  tab.type("Title", title)
  tab.type("Wording", words)
  tab.type("Running time in seconds", seconds)
}

// ## Tryouts and scores

// Every scene starts at 10:00 in Cologne on Monday, March 1, 2027. These tryouts start at 19:11.
pub fn evening(room: Room, days_ahead: Int) -> Evening {
  day = time.Date.of(2027, 3, 1)?.plus_days(days_ahead) else never
  Evening { room, day, starts: time.TimeOfDay.of(19, 11, 0) else never }
}

pub fn plan_tryout(coach: TestClient, room: Room, days_ahead: Int = 0) -> Text {
  coach.send(Server.tryouts.plan(evening(room, days_ahead)))
}

// Plans a tryout for the first day of a scene, and waits until it can be scored.
pub fn begin_tryout(coach: TestClient, room: Room) -> Text {
  id = plan_tryout(coach, room)
  wait(10h)
  id
}

pub fn three_past_tryouts(coach: TestClient) -> List<Text> {
  [plan_tryout(coach, "Keller", -9), plan_tryout(coach, "Saal", -5), plan_tryout(coach, "Zelt", -1)]
}

pub const unscored = ScoreCard { wording: 1, laughter: none, remark: "" }

pub fn card_on_sheet(person: TestClient, tryout: Str, joke: Str) -> ScoreCard {
  turns = person.send(Server.lineups.sheet(tryout)).acts.flat_map(act => copy act.turns)
  (turns.first_where(turn => turn.joke.id == joke) else panic("it isn't on the line-up")).card
}

// The call that a pad sends for a tap that's made on `shown`.
pub fn scoring(
  tryout: Str,
  joke: Str,
  shown: ScoreCard,
  laughter: Laughter?,
) -> calls.ExportCall<ScoreCard> {
  Server.scores.set(tryout, joke, Seen.of(shown), laughter, expected: shown)
}

// Gives a score, or with none clears it, on an up-to-date sheet.
pub fn set_score(coach: TestClient, tryout: Str, joke: Str, laughter: Laughter?) {
  _ = coach.send(scoring(tryout, joke, card_on_sheet(coach, tryout, joke), laughter))
}

pub fn hear(coach: TestClient, tryout: Str, joke: Str, laughter: Laughter) {
  coach.send(Server.lineups.enter(tryout, joke))
  set_score(coach, tryout, joke, laughter)
}

// ## A speech

pub fn speech_of(speaker: TestClient) -> Speech {
  speaker.send(Server.speeches.suggested(id_of(speaker)))
}

pub fn change_slot(speaker: TestClient, slot: Slot, seconds_per_point: SecondsPerPoint = 0) {
  length = Length(slot, seconds_per_point)
  _ = speaker.send(
    Server.speeches.set_slot(id_of(speaker), Edit.of(speech_of(speaker).slot, length))
  )
}

pub fn write_bookend(speaker: TestClient, end: End, seconds: RunningTime?) {
  speech = speech_of(speaker)
  saved = if end is :greeting { speech.greeting } else { speech.farewell }
  written = seconds.map(it => Bookend { words: "My {end.name}.", seconds: it })
  _ = speaker.send(Server.speeches.set_bookend(end, Edit.of(saved, written)))
}

pub fn wishes_of(speaker: TestClient, id: Str) -> Wishes {
  speech_of(speaker).notes.get(id)?.wishes else Wishes {}
}

pub fn change_wishes(speaker: TestClient, id: Str, wishes: Wishes) {
  _ = speaker.send(Server.wishes.set(id, Edit.of(wishes_of(speaker, id), wishes)))
}

pub fn change_closer(speaker: TestClient, id: Text?) {
  _ = speaker.send(Server.wishes.set_closer(Edit.of(speech_of(speaker).closer, id)))
}

// ## The speech screen

pub fn order_on(tab: BrowserTab) -> List<Text> { tab.texts(css("#order a")) }

// The slot, the running time, the time to spare and the laughter points.
pub fn figures_on(tab: BrowserTab) -> List<Text> { tab.texts(css("dd")) }

pub fn type_slot(tab: BrowserTab, minutes: Str, seconds: Str) {
  tab.click("Change slot")
  tab.type("Minutes", minutes)
  tab.type("Seconds", seconds)
  tab.click("Save slot")
}

pub fn drag_down(tab: BrowserTab, title: Str, places: Int) {
  tab.click("Move {title}")
  for _ in 0..places { tab.press("down") }
  tab.press("enter")
}

pub fn choose_mark(tab: BrowserTab, title: Str, mark: Str) {
  tab.click("Mark {title}")
  tab.type("Mark", mark)
  tab.click("Save")
}

pub fn choose_closer(tab: BrowserTab, title: Str) {
  tab.click(css("#closer button"))
  tab.type("Closer", title)
  tab.press("tab")
  tab.click("Save closer")
}

// The line about the closer, and then each joke that has its badge.
pub fn closer_on(tab: BrowserTab) -> List<Text> {
  tab.texts(css("#closer p")) + tab.texts(css("li:has(.badge.primary) a"))
}
