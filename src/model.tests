// Plays generated steps against the server and against a plain model, and compares the two.
import calls { Edit, Seen }
import server/scenarios { TestClient }
import ./account { joined }
import ./climbs
import ./main { play }
import ./promises { Outcome, Report }
import ./records { Plan, Status }
import ./scenes { free_minutes, march, mark, post_climb, post_want, progress, promise }

// Three climbs go up two trees, and the first and last are by one climber.
const tags: [Str] = ["T-1", "t01", "T-2"]
const tree_of = [1, 1, 2]
const trees_wanted = [1, 2, 2]
const minutes_wanted = [10, 15, 5]

type Choice = Int where 0 <= it < 3

type Step =
  | make(climb: Choice, want: Choice)
  | withdraw(promise: u8)
  | report(promise: u8, outcome: Outcome)
  | undo(promise: u8)
  | spare(climb: Choice, tens: Choice)

data Entry { id: Text, climb: Int, want: Int, status: Status }
data Model { spare: List<Int> = [20, 20, 20], entries: List<Entry> = [] }

fn Model.counted(self) -> List<Entry> { @entries.filter(entry => entry.status != :missed) }

fn Model.free(self, climb: Int) -> Int {
  @spare[climb] - @counted().filter(it => it.climb == climb).sum(it => minutes_wanted[it.want])
}

// The model doesn't say when a step is allowed. It takes the step, and then looks for harm.
fn Model.is_harmless(self) -> Bool {
  for want in 0..3 {
    trees = @counted().filter(it => it.want == want).map(it => tree_of[it.climb])
    if trees.size > trees_wanted[want] or Set.of(trees).size < trees.size { return false }
  }

  [0, 1, 2].all(climb => @free(climb) >= 0)
}

data Station { climbers: List<TestClient>, climb_ids: List<Text>, want_ids: List<Text> }

// Takes the step in the model, and then sends it to the server, which may refuse it.
fn take_step(station: Station, edit model: Model, step: Step) {
  match step {
    :make(climb, want) => {
      model.entries.push(Entry { id: "", climb, want, status: :promised })
      id = promise(station.climbers[climb], station.climb_ids[climb], station.want_ids[want])
      model.entries[model.entries.size - 1].id = id
    }
    :spare(climb, tens) => {
      was = Plan { day: march(1), spare_minutes: model.spare[climb] }
      model.spare[climb] = 10 * (tens + 1)
      edited = Edit.of(was, Plan { ..was, spare_minutes: model.spare[climb] })
      _ = station.climbers[climb].send(Server.climbs.change(station.climb_ids[climb], edited))
    }
    :withdraw(number) => {
      entry = model.entries.remove(model.pick(number, is_reported: false) else return)
      station.climbers[entry.climb].send(Server.promises.withdraw(entry.id))
    }
    :report(number, outcome) => {
      edit entry = model.entries[model.pick(number, is_reported: false) else return]
      entry.status = if outcome == :collected { :collected } else { :missed }
      mark(station.climbers[entry.climb], entry.id, outcome)
    }
    :undo(number) => {
      edit entry = model.entries[model.pick(number, is_reported: true) else return]
      seen = Seen.of(Report { id: entry.id, status: entry.status, note: "" })
      entry.status = :promised
      station.climbers[entry.climb].send(Server.promises.undo_report(seen))
    }
  }
}

// Returns the position of one of the entries that have been reported, or of those that haven't.
fn Model.pick(self, number: u8, is_reported: Bool) -> Int? {
  positions = List
    .filled_by(@entries.size, i => i)
    .filter(i => (@entries[i].status != :promised) == is_reported)
  if positions.is_empty() { none } else { positions[Int(number) % positions.size] }
}

fn expect_agreement(station: Station, model: Model) {
  member = station.climbers[0]
  for climb, id in station.climb_ids { expect free_minutes(member, id) == model.free(climb) }
  for want, id in station.want_ids {
    collected = model.entries.count(it => it.want == want and it.status == :collected)
    promised = model.entries.count(it => it.want == want and it.status == :promised)
    to_find = trees_wanted[want] - collected - promised
    expect progress(member, id) == "{collected} collected, {promised} promised, {to_find} to find"
  }
}

test "the server refuses just the steps that would do harm" (steps: [Step; 25]) with scenarios {
  set_time_limit(5m)
  play(() => {
    (ann, bo) = (joined("ann"), joined("bo"))
    climbers: List<TestClient> = [copy ann, bo, copy ann]
    station = Station {
      climb_ids: List.filled_by(3, i => post_climb(climbers[i], tags[i], minutes: 20)),
      want_ids: List.filled_by(
        3,
        i => post_want(ann, "Sample", trees_wanted[i], minutes_wanted[i]),
      ),
      climbers,
    }

    var model = Model {}
    for step in steps {
      var next = copy model, is_accepted = true
      take_step(station, edit next, step) catch refusal {
        expect refusal.kind is :invalid
        is_accepted = false
      }

      expect is_accepted == next.is_harmless()
      if is_accepted { model = next }
    }

    expect_agreement(station, model)
  })
}
