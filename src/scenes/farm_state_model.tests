// The farm's state against a plain model, which shares no code with the server.
import server/scenarios { close, power_loss, start, wait }
import /src/helpers { hex }
import ./helpers/inputs { OneOfTwo }
import ./helpers/operator { operator, points_at, points_of, turbines_at }
import ./helpers/setup { with_server }
import ./helpers/turbine { open_link, send }
import ./helpers/wire { data, float_at, restart, spaced }

with scenarios

type Mark = plain | as_test | negative | cut_short

type Step =
  | values(link: OneOfTwo, turbine: OneOfTwo, points: (OneOfTwo, OneOfTwo), mark: Mark)
  | restart(link: OneOfTwo, turbine: OneOfTwo, mark: Mark)
  | hang_up(link: OneOfTwo)
  | crash

type Steps = List<Step> where it.size <= 10

fn marked(asdu: Str, mark: Mark) -> Text {
  var bytes = hex(asdu)
  match mark {
    :plain => {}
    :as_test => bytes[2] |= 0x80
    :negative => bytes[2] |= 0x40
    :cut_short => _ = bytes.pop()
  }

  spaced(bytes)
}

// The rules for a point's value and for when it's stale, as plainly as they can be written. A step
// changes every value that it affects.
data ModelValue { value: Int, entry: Int, link: OneOfTwo, is_stale: Bool = false }

type Model {
  entries: Int = 0,
  known: Set<Int> = Set(),
  values: Map<(Int, Int), ModelValue> = Map(),
  sent: Map<Int, Size> = Map(),  // how many frames each open link has sent
}

fn Model.log(edit self, link: OneOfTwo, turbine: Int, asdu: Str) {
  if not @sent.has(link) { open_link("{link}") }
  _ = send("{link}", data(@sent.get_or_insert(link, 0), 1, asdu))
  @sent.get_or_insert(link, 0) += 1
  @entries += 1
  @known.add(turbine)
}

fn Model.hang_up(edit self, link: OneOfTwo) {
  if @sent.swap_remove(link) is not none { close("{link}") }
  wait(100ms)
  for _, edit it in @values {
    if it.link == link { it.is_stale = true }
  }
}

fn Model.play(edit self, step: Step) {
  match step {
    :values(link, which, (first, second), mark) => {
      (turbine, value) = (7 + which, @entries * 2)
      body = "{float_at(first, F32(value))} {float_at(second, F32(value + 1))}"
      @log(link, turbine, marked("0d 02 03 00 0{turbine} 00 {body}", mark))
      if mark is not :plain { return }
      @values[(turbine, first)] = ModelValue { value, entry: @entries, link }
      @values[(turbine, second)] = ModelValue { value: value + 1, entry: @entries, link }
    }
    :restart(link, which, mark) => {
      @log(link, 7 + which, marked(restart(7 + which), mark))
      for (turbine, _), edit it in @values {
        if turbine == 7 + which and mark is :plain { it.is_stale = true }
      }
    }
    :hang_up(link) => @hang_up(link)
    :crash => {
      power_loss()
      start([])
      for link in 0..2 { @hang_up(link) }
    }
  }
}

fn Model.points_of(self, turbine: Int) -> List<Text> {
  [0, 1].filter_map(point => {
    it = try @values.get((turbine, point))
    "{point}={it.value} #{it.entry} {if it.is_stale { "stale" } else { "fresh" }}"
  })
}

test "both routes agree with a plain model, through restarts, hang-ups and crashes" (steps: Steps) {
  set_time_limit(120s)
  with_server(["-w", "1", "--t1", "1h", "--t3", "1h"], () => {
    var model = Model {}
    for step in steps {
      model.play(step)
      known = model.known.keys().sorted()
      expect turbines_at("/state") == known
      expect operator().get("/state").int_at("as_of") == model.entries
      for i, turbine in known {
        expect points_of(turbine) == model.points_of(turbine)
        expect points_at("/state?points=1,0", "turbines.{i}.points") == model.points_of(turbine)
      }
    }
  })
}
