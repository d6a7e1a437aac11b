import cli
import net
import system
import tasks
import server/auth
import server/config
import server/http
import server/listener
import server/saved_state
import server/saved_state_disk
import ./directory { Directory }
import ./event_log { database }
import ./frames { WindowSize }
import ./link
import ./operators
import ./receive_window
import ./session

// These leave no way around the claims in session.stet on what's acknowledged.
claim never uses receive_window.ReceiveWindow.mark_logged except [session.log_received]
claim never uses event_log.append except [session.log_received]
claim never uses listener.Connection.send except [session.send_batch]
claim never uses session.send_batch except [session.send_due_frames]

// And these leave none around its claims on when a link ends.
claim never uses session.run_round except [session.exchange_frames]
claim never uses link.Link.receive except [session.run_round]
claim never uses link.Link.request_test except [session.do_what_is_due]
claim never uses directory.Listing.take_requests except [session.do_what_is_due]
claim never uses session.wait_for_work except [session.run_round]
claim never uses listener.Connection.wait_for_more_input_or except [session.wait_for_work]

type Timer = Duration where 0s < it <= 48h, "must be over 0s and at most 48h"

// Receives wind turbines' events over IEC 60870-5-104, and logs them for operators.
data Options {
  listen: net.Address,             // where turbines connect
  http: net.Address,               // where operators connect
  data: cli.File?,                 // the folder that holds the log (data by default)
  send_window: WindowSize = 12,    // the most data frames to send unacknowledged
  receive_window: WindowSize = 8,  // the most data frames to receive before acknowledging
  t1: Timer = 15s,                 // how long a turbine has to reply
  t2: Timer = 10s,                 // the longest that the server delays an acknowledgment
  t3: Timer = 20s,                 // how long a link may be quiet before it's tested
} where t2 < t1, "--t2 must be shorter than --t1"

Options is cli.Cli {
  send_window as "-k --send-window", receive_window as "-w --receive-window"
}

fn Options.link_settings(self) -> link.Settings {
  link.Settings {
    send_window: @send_window,
    receive_window: @receive_window,
    reply_timeout: @t1,
    acknowledge_within: @t2,
    test_after: @t3,
  }
}

fn serve_turbines(address: net.Address, settings: link.Settings) {
  has_listened = listener.serve(
    address.host,
    address.port,
    session.listener_options(settings),
    port => Console.line("turbines: {address.line_with_port(port)}"),
    connection => session.run(edit connection, settings),
    session.send_goodbye,
  )
  if not has_listened { tasks.quit(1) }
}

fn serve_operators(address: net.Address, tokens: config.Tokens) {
  http.serve(
    address.host,
    address.port,
    http.Config { max_connections: 256 },  // This leaves file descriptors for the turbines.
    request => auth.by_token(request.bearer(), tokens),
    http.coded_errors,
    router => {
      operators.add_routes(edit router)
      router.on_ready(port => Console.line("operators: {address.line_with_port(port)}"))
    },
    store: database.upkeep(),
  )
}

fn main() {
  system.private_file_modes()  // so that this machine's other users can't read the log
  options = cli.read<Options>("substation")
  tokens = config.tokens_from_env("OPERATOR_TOKENS")
  data: Path = options.data?.path() else "data"
  with saved_state.Store = saved_state_disk.open_in(database, data), Directory = directory.new() {
    event_log.catch_up()
    tasks.all(
      () => serve_turbines(options.listen, options.link_settings()),
      () => serve_operators(options.http, tokens),
    )
  }
}
