// Compares the server with a slow model of one member's hand marks, usual week and dates away, and
// of the appeals. Ann is the only driver who marks, so the board and her requests follow from her
// answers alone.
import time
import server/scenarios { wait }
import ../share/shifts { Shift, march }
import ./answers { Answer, Mark }
import ./appeals
import ./away
import ./board
import ./fixtures { Drivers, three_drivers }
import ./main { play }
import ./marks { MyShift, Source }
import ./requests { Reason, Reply }
import ./usual

with scenarios

// Here a shift is its count from 1 March's day, and a date is its count from 1 March.
data Model {
  now: Int = 0,
  hand: Map<Int, Answer> = Map(),
  usual: Map<Int, Mark> = Map(),
  saved_in_week: Int = 0,
  spells: List<(Int, Int)> = [],
  appeals: Set<Int> = Set(),
  offered: Set<Int> = Set(),  // These are marked free only by "I can come".
}

fn Model.is_away(self, at: Int) -> Bool { @spells.any(it => it.0 <= at / 2 <= it.1) }

fn Model.is_open(self, at: Int) -> Bool { @now <= at < (@now / 14 + 4) * 14 }

fn Model.answer(self, at: Int) -> (Answer, Source)? {
  if at >= @now and @is_away(at) { return (:impossible, :away) }
  if @hand.get(at) is some(answer) { return (answer, :hand) }
  mark = try @usual.get(at % 14)
  if at < @now or (mark is not :impossible and at / 14 > @saved_in_week + 7) { return none }
  (plain(mark), :usual)
}

fn Model.is_short(self, at: Int) -> Bool {
  @is_open(at) and @answer(at)?.0 is not some(:free | :accepted)
}

// The card that Ann has under Requests. She would help with any short shift.
fn Model.card(self, at: Int) -> Reason? {
  answer = @answer(at)?.0
  if not @is_short(at) or answer is some(:impossible | :declined) { return none }
  if answer == :pinch {
    return if @appeals.has(at) { :both } else { :pinch }
  }

  if @appeals.has(at) { :appeal } else { none }
}

fn plain(mark: Mark) -> Answer { Answer.from_name(mark.name) else never }

fn date_at(count: Int) -> time.Date { march(1).plus_days(count) else never }

fn shift_at(at: Int) -> Shift {
  Shift { date: date_at(at / 2), watch: if at % 2 == 0 { :day } else { :night } }
}

// These count from the start of this week. With so few, steps often meet on one shift.
table Spot        | at: Int {
  monday_day      | 0
  monday_night    | 1
  next_monday_day | 14
  last_open_night | 55
}

type Few = Int where 0 <= it <= 3
type Weeks = Int where 1 <= it <= 9

type Step =
  | mark(Spot, Mark)
  | usually(Spot, Mark?)
  | reply(Spot, Reply)
  | accept_all
  | appeal(Spot)
  | end_appeal(Spot)
  | come(Spot)
  | still_right
  | leave(Spot, Few)
  | cancel(Few)
  | mark_the_rest(Few, Mark)
  | copy_week(Few)
  | next_shift
  | skip(Weeks)

fn take_step(edit crew: Drivers, edit model: Model, step: Step) {
  (ann, week_start) = (copy crew.ann, model.now / 14 * 14)
  match step {
    :mark(spot, mark) => {
      at = week_start + spot.at
      is_allowed = model.is_open(at) and not model.is_away(at)
      expect (ann.post_call(Server.marks.set(shift_at(at), mark)).status() == 200) == is_allowed
      if is_allowed and model.hand.get(at)?.mark != mark { model.hand[at] = plain(mark) }
      if is_allowed { _ = model.offered.swap_remove(at) }
    }
    :usually(spot, mark) => {
      ann.send(Server.usual.set(spot.at % 14, mark))
      _ = model.usual.swap_remove(spot.at % 14)
      if mark is some(given) { model.usual[spot.at % 14] = given }
      model.saved_in_week = model.now / 14
    }
    :reply(spot, choice) => reply(crew, edit model, week_start + spot.at, choice)
    :accept_all => for spot in Spot.all { reply(crew, edit model, week_start + spot.at, :accept) }
    :appeal(spot) => {
      at = week_start + spot.at
      sent = crew.captain.post_call(Server.appeals.make(shift_at(at)))
      expect sent.status() == if model.is_short(at) { 200 } else { 400 }
      if model.is_short(at) { model.appeals.add(at) }
    }
    :end_appeal(spot) => {
      crew.captain.send(Server.appeals.end(shift_at(week_start + spot.at)))
      _ = model.appeals.swap_remove(week_start + spot.at)
    }
    :come(spot) => {
      at = week_start + spot.at
      is_shown = model.card(at) == :appeal
      expect ann.post_call(Server.requests.come(shift_at(at))).status()
        == if is_shown { 200 } else { 400 }
      if not is_shown { return }
      model.hand[at] = :free
      model.offered.add(at)
    }
    :still_right => {
      expect (ann.post_call(Server.usual.renew()).status() == 200) != model.usual.is_empty()
      model.saved_in_week = model.now / 14
    }
    :leave(spot, more_days) => {
      first = (week_start + spot.at) / 2
      last = first + more_days * more_days
      ended = model.hand.keys().filter(at => {
        model.is_open(at) and first <= at / 2 <= last and model.hand[at] == :accepted
      })

      sent = ann.post_call(Server.away.add(date_at(first), date_at(last), ended.size))
      expect (sent.status() == 200) == (first >= model.now / 2)
      if first < model.now / 2 { return }
      for at in ended { model.hand[at] = :declined }
      model.spells.push((first, last))
    }
    :cancel(index) => {
      spell = ann.send(Server.away.mine()).get(index) else return
      ann.send(Server.away.cancel(spell.id))
      found =
        model.spells.find_where(it => date_at(it.0) == spell.first and date_at(it.1) == spell.last)
      _ = model.spells.remove(found else never)
    }
    :mark_the_rest(week, mark) => {
      ann.send(Server.marks.set_the_rest(shift_at(week_start + 14 * week).date, mark))
      for at in blanks(model, week) { model.hand[at] = plain(mark) }
    }
    :copy_week(week) => {
      ann.send(Server.marks.copy_last_week(shift_at(week_start + 14 * week).date))
      for at in blanks(model, week) {
        if model.offered.has(at - 14) { continue }
        if model.hand.get(at - 14)?.mark is some(mark) { model.hand[at] = plain(mark) }
      }
    }
    :next_shift => {
      wait(12h)
      model.now += 1
    }
    :skip(weeks) => {
      crew.skip_weeks(weeks)
      model.now += 14 * weeks
    }
  }
}

fn reply(crew: Drivers, edit model: Model, at: Int, choice: Reply) {
  after: Answer? = match (choice, model.answer(at)?.0) {
    _ if not model.is_open(at) => none
    (:accept, some(:pinch | :accepted)) => :accepted
    (:decline, some(:pinch | :accepted | :declined)) => :declined
    (:reconsider, some(:pinch | :declined)) => :pinch
    else => none
  }

  sent = crew.ann.post_call(Server.requests.reply(shift_at(at), choice))
  expect sent.status() == if after is none { 400 } else { 200 }
  if after is some(answer) { model.hand[at] = answer }
}

fn four_weeks(model: Model) -> List<Int> { List.filled_by(56, i => model.now / 14 * 14 + i) }

fn blanks(model: Model, week: Few) -> List<Int> {
  four_weeks(model)[14 * week..14 * week + 14]
    .filter(at => at >= model.now and model.answer(at) is none)
}

fn open_with(model: Model, wanted: [Answer]) -> List<Shift> {
  four_weeks(model)
    .filter(at => at >= model.now and wanted.any(it => model.answer(at)?.0 == it))
    .map(shift_at)
}

fn compare(crew: Drivers, model: Model) {
  shown = four_weeks(model)
    .filter(at => at % 14 == 0)
    .flat_map(at => crew.ann.send(Server.marks.week(shift_at(at).date)).shifts)
  expect shown == four_weeks(model).map(at => {
    answer = model.answer(at)?.0
    source = model.answer(at)?.1
    MyShift { shift: shift_at(at), mark: answer?.mark, source, is_accepted: answer == :accepted }
  })

  for week in 0..4 {
    can_copy =
      blanks(model, week).any(at => model.hand.has(at - 14) and not model.offered.has(at - 14))
    expect crew.ann.send(Server.marks.week(shift_at(four_weeks(model)[14 * week]).date)).can_copy
      == can_copy
  }

  inbox = crew.ann.send(Server.requests.inbox())
  expect inbox.waiting.map(it => (it.shift, it.reason))
    == four_weeks(model).filter_map(at => model.card(at).map(reason => (shift_at(at), reason)))
  expect inbox.accepted == open_with(model, [:accepted])
  expect inbox.declined == open_with(model, [:declined])
  listed = four_weeks(model)
    .filter(at => at % 14 == 0)
    .flat_map(at => crew.captain.send(Server.board.week(shift_at(at).date)).shifts)
  expect listed.filter(it => it.standing is :covered).map(it => it.shift)
    == open_with(model, [:free, :accepted])
  expect listed.map(it => it.has_appeal)
    == four_weeks(model).map(at => model.is_short(at) and model.appeals.has(at))
  expect crew.ann.send(Server.away.mine()).map(it => (it.first, it.last))
    == model.spells
      .filter(it => it.1 >= model.now / 2)
      .sorted()
      .map(it => (date_at(it.0), date_at(it.1)))
}

fn follow(opening: [Step], steps: [Step]) {
  play(() => {
    var crew = three_drivers(), model = Model {}
    for step in opening { take_step(edit crew, edit model, step) }
    for step in steps {
      take_step(edit crew, edit model, step)
      compare(crew, model)
    }
  })
}

test "the week, the requests and the board agree with a slow model" (steps: [Step; 16]) {
  set_time_limit(5m)
  follow(Spot.all.map(spot => Step.usually(spot, :pinch)), steps)
}

test "they also agree when it begins with appeals for blank shifts" (steps: [Step; 16]) {
  set_time_limit(5m)
  follow(Spot.all.map(spot => Step.appeal(spot)), steps)
}

test "and when it begins with a usual week that has run out" (marks: [Mark; 2], steps: [Step; 8]) {
  set_time_limit(5m)
  usual_marks = [
    Step.usually(:monday_day, :impossible),
    Step.usually(:monday_night, marks[0]),
    Step.usually(:last_open_night, marks[1]),
  ]

  follow(usual_marks[..] + [Step.skip(8)] + Spot.all.map(spot => Step.appeal(spot)), steps)
}

test "and when it begins with 'I can come', and ends by copying every week" (steps: [Step; 8]) {
  set_time_limit(5m)
  opening = [Spot.monday_night, :next_monday_day].flat_map(it => [Step.appeal(it), Step.come(it)])
  follow(opening, steps[..] + List.filled_by(4, week => Step.copy_week(week)))
}
