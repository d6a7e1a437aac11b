// Old links' tests and closings' interrogations against a plain model, which shares no code with
// the server.
import server/scenarios { close, wait }
import ./helpers/inputs { OneOfThree, OneOfTwo }
import ./helpers/operator { connected }
import ./helpers/setup { with_server }
import ./helpers/turbine { open_link, send, send_without_reading }
import ./helpers/wire {
  acknowledgment, data, data_frames, event, interrogation, test_reply, test_request,
}

with scenarios

// A link opens at its first move. `turbine` is an address, so 0 is no turbine.
type Move =
  | open(link: OneOfThree)
  | entry(link: OneOfThree, turbine: OneOfThree)
  | go_dead(link: OneOfThree)
  | hang_up(link: OneOfThree)

type Moves = List<Move> where it.size <= 12

// The rules for reconnecting, as plainly as they can be written.
data ModelLink {
  name: Text,
  sent: Size = 0,
  received: Size = 1,
  turbines: Set<Int> = Set(),
  is_dead: Bool = false,
  is_tested: Bool = false,
  is_asked: Bool = false,
}

// The open links, oldest first.
type LinksModel { links: List<ModelLink> = [] }

fn LinksModel.find_or_open(edit self, name: Str) -> Size {
  if @links.find_where(link => link.name == name) is some(at) { return at }
  open_link(name)
  @links.push(ModelLink { name })
  @links.size - 1
}

fn LinksModel.log(edit self, at: Size, turbine: OneOfThree) {
  sent = @links[at].sent
  send_without_reading(@links[at].name, data(sent, @links[at].received, event(turbine, 1)))
  @links[at].sent += 1
  is_first = turbine != 0 and @links[at].turbines.add(turbine)
  has_newer = @links[at + 1..].any(link => link.turbines.has(turbine))

  for i, edit link in @links {
    is_old = is_first and link.turbines.has(turbine) and (i < at or (i == at and has_newer))
    var due = List<Text>()
    if i == at { due.push(acknowledgment(sent + 1)) }
    if is_old and not link.is_tested { due.push(test_request) }
    expect send(link.name, "") == due.join(" ")
    if is_old and link.is_dead { link.is_tested = true }
    if is_old and not link.is_dead { send_without_reading(link.name, test_reply) }
  }
}

fn LinksModel.hang_up(edit self, at: Size) {
  closed = @links.remove(at)
  close(closed.name)
  for edit link in @links {
    shared = closed.turbines.keys().filter(turbine => link.turbines.has(turbine))
    expect send(link.name, "") == data_frames(link.received, link.sent, shared.map(interrogation))
    link.received += shared.size
    if link.is_dead and not shared.is_empty() { link.is_asked = true }
    if not link.is_dead {
      send_without_reading(link.name, acknowledgment(link.received))
    }
  }
}

fn ModelLink.owes_reply(self) -> Bool { @is_tested or @is_asked }

fn LinksModel.play(edit self, move: Move) {
  match move {
    :open(link) => _ = @find_or_open("{link}")
    :entry(link, turbine) => {
      at = @find_or_open("{link}")
      if not @links[at].is_dead { @log(at, turbine) }
    }
    :go_dead(link) => {
      at = @find_or_open("{link}")
      @links[at].is_dead = true
    }
    :hang_up(link) => {
      at = @find_or_open("{link}")
      @hang_up(at)
    }
  }
}

test "links are tested, dropped and asked for a turbine's state just as a plain model says" (
  first: OneOfTwo,
  moves: Moves,
) {
  set_time_limit(120s)
  with_server(["-w", "1", "--t1", "60s", "--t3", "1h"], () => {
    var model = LinksModel {}
    for name in ["0", "1"] { _ = model.find_or_open(name) }
    model.log(first, 1)                     // So most runs have a reconnection.
    for move in moves { model.play(move) }  // These take less than t1.

    wait(61s)
    dropped = model.links.filter(link => link.owes_reply())
    kept = model.links.filter(link => not link.owes_reply())
    expect connected() == kept.flat_map(link => link.turbines.keys()).sorted()
    for link in dropped { expect send(link.name, "").ends_with("closed") }
    for link in kept {
      heard = send(link.name, "")
      expect not heard.contains(test_request) and not heard.ends_with("closed")
      for turbine in 0..=2 {
        has_lost_link = dropped.any(other => other.turbines.has(turbine))
        expect heard.contains(interrogation(turbine))
          == (has_lost_link and link.turbines.has(turbine))
      }
    }
  })
}
