// The whole server against a plain model, which is written from NOTES.md and shares no code with
// it. Mary mentors two students, and Grace and Halima take turns as their chaperones.
import calls { CallError }
import server/scenarios { kill, start, wait }
import ./account
import ./conversations { Voice }
import ./helpers {
  Someone, Trio, add_to, also_paired, close_on, concern_of, end_pairing, hand_over, id_of, invited,
  pair_up, paired, play, put_on_hold, raise_on, say, signed_in, thread_of, transcript, whisper,
}
import ./inbox
import ./reviews

type Which = asha | neema
type Few = Int where 1 <= it <= 4
type Hours = Int where 1 <= it <= 170

type Step =
  | mentor_writes(Which, Few)
  | student_writes(Which)
  | chaperone_writes(Which)
  | student_whispers(Which)
  | chaperone_whispers(Which)
  | chaperone_looks(Which)
  | chaperone_reviews(Which, Few)  // as many as that, from her last look
  | hand_over(Which)
  | end_pairing(Which)
  | pair_again(Which)
  | raise_concern(Which, with_hold: Bool)
  | add_note(Which)
  | turn_on_hold(Which)
  | close_concern(Which)
  | pass_time(Hours)
  | crash

type Steps = List<Step> where it.size <= 20

data Line { voice: Voice, hour: Int, is_unreviewed: Bool }

data ModelConcern { notes: Int = 1, has_hold: Bool, is_open: Bool = true }

// A chaperone's review or message in a conversation, at some time between these two.
data Deed { chaperone_id: Text, from: Moment, to: Moment }

data ModelPair {
  trio: Trio,
  relief: Someone,  // the chaperone who doesn't have it at the moment
  lines: List<Line> = [],
  is_ended: Bool = false,
  screen: List<(Int, Text)> = [],  // each line's position and its receipt
  whispers: List<Text> = [],       // which chaperone's thread each is in
  concerns: List<ModelConcern> = [],
  deeds: List<Deed> = [],
}

fn ModelPair.waiting(self) -> List<Line> {
  @lines.filter(line => line.voice is :mentor and line.is_unreviewed)
}

// A message uses up a sixth of the week.
fn ModelPair.hours_left(self, hour: Int) -> Int {
  by_age = @waiting().map(line => line.hour + 168 - hour).min() else 168
  max(0, min(by_age, 168 - 28 * @waiting().size))
}

fn ModelPair.add(edit self, voice: Voice, hour: Int) {
  @lines.push(Line { voice, hour, is_unreviewed: voice is :mentor | :student })
}

// Notes what the chaperone has just done, in a call that began at `from`.
fn ModelPair.add_deed(edit self, from: Moment) {
  @deeds.push(Deed { chaperone_id: @trio.chaperone.id, from, to: Clock.now() })
}

// Mary is the mentor of every pair.
fn is_on_hold(model: [ModelPair]) -> Bool {
  model.any(pair => pair.concerns.any(it => it.is_open and it.has_hold))
}

fn ModelPair.has_open_concern(self) -> Bool { @concerns.any(it => it.is_open) }

fn ModelPair.raise_concern(edit self, has_hold: Bool) {
  if @has_open_concern() {
    expect raise_on(@trio, with_hold: has_hold) fails e and e.kind is :invalid
  } else {
    @concerns.push(ModelConcern { has_hold })
    expect raise_on(@trio, with_hold: has_hold) == @concerns.size
  }
}

// Makes a call about the latest concern, which only works while that's open.
fn ModelPair.change_concern(
  edit self,
  call: fn(Trio, Int) fails CallError,
  change: fn(edit ModelConcern),
) {
  if @has_open_concern() {
    call(@trio, @concerns.size)
    change(edit @concerns[@concerns.size - 1])
  } else {
    expect call(@trio, @concerns.size) fails e and e.kind is :invalid | :not_found
  }
}

fn ModelPair.check_concerns(self) {
  for i, concern in @concerns {
    seen = concern_of(@trio.chaperone, @trio, i + 1)
    expect seen.notes.size == concern.notes and (seen.outcome is none) == concern.is_open
    expect (seen.summary.hold is not none) == concern.has_hold
    for other in [@trio.student, @trio.mentor, @relief] {
      expect concern_of(other, @trio, i + 1) fails e and e.kind is :not_found
    }
  }
}

fn ModelPair.mentor_writes(edit self, hour: Int, is_held: Bool) {
  if is_held {
    expect say(@trio.mentor, @trio, "Hello") fails e and e.kind is :forbidden
  } else if @is_ended or @hours_left(hour) == 0 {
    expect say(@trio.mentor, @trio, "Hello") fails e and e.kind is :invalid | :not_found
  } else {
    say(@trio.mentor, @trio, "Hello")
    @add(:mentor, hour)
  }
}

fn ModelPair.review(edit self, count: Int) {
  shown = @screen[..min(count, @screen.size)]
  marking = Server.reviews.mark(@trio.id, shown.map(row => row.1))
  expect @relief.client.send(marking) fails e and e.kind is :not_found
  from = Clock.now()
  @trio.chaperone.client.send(marking)
  marks_any = shown.any(((position, _)) => @lines[position].is_unreviewed)
  for (position, _) in shown { @lines[position].is_unreviewed = false }
  if marks_any { @add_deed(from) }
}

fn ModelPair.hand_over(edit self, hour: Int) {
  hand_over(@trio, @relief.id)
  @relief = replace(edit @trio.chaperone, copy @relief)
  @add(:office, hour)
}

// A session lasts 30 days, and a run can be longer.
fn ModelPair.sign_in_again(edit self) {
  Trio { id, student, mentor, chaperone } = copy @trio
  @trio = Trio {
    id,
    student: renewed(student),
    mentor: renewed(mentor),
    chaperone: renewed(chaperone),
  }

  @relief = renewed(@relief)
}

fn renewed(who: Someone) -> Someone {
  Someone { ..who, client: signed_in(who.client.send(Server.account.me()).name.lower_ascii()) }
}

fn ModelPair.check_conversation(self, hour: Int, is_held: Bool) {
  for reader in [@trio.student, @trio.mentor, @trio.chaperone, @relief] {
    if reader.id == @trio.mentor.id and is_held {
      expect transcript(reader, @trio) fails e and e.kind is :forbidden
      continue
    }

    if reader.id == @relief.id or (reader.id == @trio.mentor.id and @is_ended) {
      expect transcript(reader, @trio) fails e and e.kind is :not_found
      continue
    }

    seen = transcript(reader, @trio, start: 1)
    expect seen.entries.map(it => it.voice) == @lines[..min(50, @lines.size)].map(it => it.voice)
    expect seen.is_on_hold == (is_held and not @is_ended)
    expect seen.standing.waiting == @waiting().size
    expect (seen.standing.pause is not none) == (@hours_left(hour) == 0)
    expect seen.progress.unreviewed == @lines.count(it => it.is_unreviewed)
    expect seen.progress.first_unreviewed
      == @lines.find_where(it => it.is_unreviewed).map(position => position + 1)
  }

  in_her_thread = @whispers.count(id => id == @trio.chaperone.id)
  expect thread_of(@trio.chaperone, @trio.student).entries.size == in_her_thread
}

fn check_last_active(model: [ModelPair], pair: ModelPair) {
  Trio { student, mentor, chaperone, .. } = copy pair.trio
  hers = model.flat_map(it => copy it.deeds).filter(it => it.chaperone_id == chaperone.id)
  for reader in [student, mentor] {
    if reader.id == mentor.id and (pair.is_ended or is_on_hold(model)) { continue }
    at = transcript(reader, pair.trio).chaperone_active_at
    expect is_time_of_latest(at, hers)
  }
}

fn is_time_of_latest(at: Moment?, deeds: [Deed]) -> Bool {
  latest = deeds.max_by(it => it.to) else return at is none

  // The store keeps whole milliseconds.
  at is some(moment) and latest.from.ms() <= moment.ms() <= latest.to.ms()
}

fn check_list(model: [ModelPair], chaperone: Someone, hour: Int) {
  listed = chaperone.client.send(Server.inbox.list()).map(row => row.id)
  hers = model.filter(pair => pair.trio.chaperone.id == chaperone.id)
  expect listed.sorted() == hers.map(pair => pair.trio.id).sorted()
  places = hers
    .sorted_by(pair => listed.find(pair.trio.id) else 0)
    .map(it => (if is_on_hold(model) and not it.is_ended { 0 } else { 1 }, it.hours_left(hour)))
  expect places == places.sorted()
}

// The first two pairs are the latest conversations. One that's replaced moves to the end.
fn pair_again(edit model: List<ModelPair>, which: Which) {
  ModelPair { trio, relief, whispers, is_ended, .. } = copy model[Int(which)]
  if is_on_hold(model) or not is_ended or not model[Int(which)].waiting().is_empty() {
    expect pair_up(trio.student, trio.mentor, relief) fails e and e.kind is :invalid
    return
  }

  again = ModelPair {
    trio: pair_up(trio.student, trio.mentor, relief),
    relief: trio.chaperone,
    whispers,
  }

  earlier = replace(edit model[Int(which)], again)
  model.push(earlier)
}

fn take_step(edit model: List<ModelPair>, edit hour: Int, step: Step) {
  (is_held, from) = (is_on_hold(model), Clock.now())
  match step {
    :mentor_writes(which, count) => for _ in 0..count {
      model[Int(which)].mentor_writes(hour, is_held)
    }
    :student_writes(which) => {
      edit pair = model[Int(which)]
      say(pair.trio.student, pair.trio, "Hello")
      pair.add(:student, hour)
    }
    :chaperone_writes(which) => {
      edit pair = model[Int(which)]
      say(pair.trio.chaperone, pair.trio, "Hello")
      pair.add(:chaperone, hour)
      pair.add_deed(from)
    }
    :student_whispers(which) => {
      edit pair = model[Int(which)]
      whisper(pair.trio.student, pair.trio.chaperone, "A secret")
      pair.whispers.push(pair.trio.chaperone.id)
    }
    :chaperone_whispers(which) => {
      edit pair = model[Int(which)]
      whisper(pair.trio.chaperone, pair.trio.student, "A secret")
      pair.whispers.push(pair.trio.chaperone.id)
    }
    :chaperone_looks(which) => {
      edit pair = model[Int(which)]
      entries = transcript(pair.trio.chaperone, pair.trio).entries
      pair.screen = entries.filter_map(it => (it.number - 1, try it.receipt))
    }
    :chaperone_reviews(which, count) => model[Int(which)].review(count)
    :hand_over(which) => model[Int(which)].hand_over(hour)
    :end_pairing(which) => {
      edit pair = model[Int(which)]
      end_pairing(pair.trio)
      if not pair.is_ended { pair.add(:office, hour) }
      pair.is_ended = true
    }
    :pair_again(which) => pair_again(edit model, which)
    :raise_concern(which, has_hold) => model[Int(which)].raise_concern(has_hold)
    :add_note(which) => model[Int(which)].change_concern(
      (trio, number) => add_to(trio, "More", number: number),
      concern => concern.notes += 1,
    )
    :turn_on_hold(which) => model[Int(which)].change_concern(
      (trio, number) => put_on_hold(trio, number),
      concern => concern.has_hold = true,
    )
    :close_concern(which) => {
      client = signed_in("admin")
      coordinator = Someone { id: id_of(client, "Coordinator"), client }
      model[Int(which)].change_concern(
        (trio, number) => close_on(coordinator, trio, number),
        concern => concern.is_open = false,
      )
    }
    :pass_time(hours) => {
      for edit pair in model { pair.sign_in_again() }
      wait(1h * hours)
      hour += hours
    }
    :crash => {
      kill()
      start([])
    }
  }
}

fn compare_with_model(steps: [Step]) {
  play(() => {
    (first, halima) = (paired(), invited("Halima", :chaperone))
    second = also_paired(first, "Neema")
    var model = [first, second].map(trio => ModelPair { trio, relief: halima }), hour = 0

    // Both begin with a backlog that she has seen, so that few steps are needed to reach a limit.
    opening: List<Step> = [
      :mentor_writes(:asha, 3),
      :mentor_writes(:neema, 1),
      :chaperone_looks(:asha),
      :chaperone_looks(:neema),
    ]
    for step in opening { take_step(edit model, edit hour, step) }

    for step in steps {
      wait(10ms)  // so that no two steps have the same time
      take_step(edit model, edit hour, step)
      for pair in model[..2] { pair.check_conversation(hour, is_on_hold(model)) }
      for pair in model[..2] { check_last_active(model, pair) }
      for pair in model { pair.check_concerns() }

      // However often they've been paired, the mentor has at most six unreviewed messages to her.
      for pair in model[..2] {
        theirs = model.filter(it => it.trio.student.id == pair.trio.student.id)
        expect theirs.sum(it => transcript(it.trio.chaperone, it.trio).standing.waiting) <= 6
      }

      for chaperone in [model[0].trio.chaperone, model[0].relief] {
        check_list(model, chaperone, hour)
      }
    }
  })
}

test "the server agrees with a plain model of the rules" (steps: Steps) with scenarios {
  set_time_limit(5m)
  compare_with_model(steps)
}

test "it agrees when an old screen is reviewed from across a pause, a handover and an ending"
    with scenarios {
  compare_with_model([
    :pass_time(100),
    :mentor_writes(:asha, 4),
    :student_whispers(:asha),
    :hand_over(:asha),
    :chaperone_reviews(:asha, 2),
    :pass_time(68),
    :mentor_writes(:asha, 1),
    :mentor_writes(:neema, 1),
    :crash,
    :hand_over(:asha),
    :chaperone_reviews(:asha, 4),
    :mentor_writes(:asha, 4),
    :student_writes(:neema),
    :end_pairing(:neema),
    :chaperone_reviews(:neema, 4),
    :mentor_writes(:neema, 1),
    :student_whispers(:neema),
    :chaperone_writes(:neema),
  ])
}

test "it agrees when a pairing is ended and made again, before a review and after" with scenarios {
  compare_with_model([
    :pair_again(:asha),
    :end_pairing(:asha),
    :pair_again(:asha),
    :chaperone_reviews(:asha, 2),
    :pair_again(:asha),
    :student_writes(:asha),
    :student_whispers(:asha),
    :chaperone_reviews(:asha, 3),
    :pair_again(:asha),
    :mentor_writes(:asha, 4),
    :mentor_writes(:asha, 4),
    :end_pairing(:asha),
    :pass_time(170),
    :crash,
    :pair_again(:asha),
  ])
}

test "it agrees when holds overlap, and outlast a handover, an ending and a crash" with scenarios {
  compare_with_model([
    :raise_concern(:asha, false),
    :mentor_writes(:asha, 3),
    :raise_concern(:asha, true),
    :end_pairing(:asha),
    :raise_concern(:neema, true),
    :hand_over(:neema),
    :turn_on_hold(:asha),
    :add_note(:neema),
    :hand_over(:neema),
    :close_concern(:neema),
    :crash,
    :student_writes(:neema),
    :mentor_writes(:neema, 1),
    :chaperone_looks(:asha),
    :chaperone_reviews(:asha, 4),
    :chaperone_looks(:asha),
    :chaperone_reviews(:asha, 4),
    :pair_again(:asha),
    :close_concern(:asha),
    :turn_on_hold(:asha),
    :pair_again(:asha),
    :mentor_writes(:neema, 4),
    :raise_concern(:neema, false),
    :close_concern(:asha),
  ])
}

test "it agrees on when each chaperone was last active, as they swap conversations" with scenarios {
  compare_with_model([
    :chaperone_whispers(:asha),
    :chaperone_reviews(:asha, 2),
    :chaperone_reviews(:asha, 1),
    :hand_over(:asha),
    :chaperone_reviews(:asha, 4),
    :chaperone_writes(:neema),
    :chaperone_whispers(:asha),
    :student_whispers(:asha),
    :raise_concern(:neema, false),
    :hand_over(:neema),
    :hand_over(:asha),
    :crash,
    :end_pairing(:asha),
    :chaperone_writes(:asha),
    :pair_again(:asha),
  ])
}

test "it agrees after weeks in which nobody reviews" with scenarios {
  compare_with_model(List.filled(6, Step.pass_time(170)) + [Step.chaperone_reviews(:asha, 4)])
}
